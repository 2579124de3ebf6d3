// Scenes of the options: what they choose, and which are refused.
import time
import server/scenarios { CommandResult, checkpoint, run_command, write_file }
import ../main { barley_row, preview, refused, send, tests_header, with_bank, write_bank }

test "the horizon and the threshold decide what's due" with scenarios {
  with_bank(() => {
    expect preview("--horizon 11").stdout.contains("B-101")
    expect not preview("--horizon 10").stdout.contains("B-101")

    write_file("more", tests_header + "L-202,2026-01-01,100,99,-18,5\n")
    expect preview("more --threshold 50")
      == CommandResult { stdout: "No lots are due by 2029-01-07.\n" }
  })
}

test "today comes from the clock" with scenarios {
  with_bank(() => {
    write_file("tests", tests_header)
    stdout = run_command("--species species --lots lots --dry-run tests").stdout
    expect stdout.contains("As of {time.date(Clock.now())},")
  })
}

test "bad input is refused" with scenarios {
  with_bank(() => {
    expect preview("more") == refused("regrow: more: no such file or folder\n")
    expect preview("--horizon 9223372036854775807")
      == refused("regrow: --horizon goes past the year 9999\n")
    expect preview("--threshold 100").exit_code == 2
    expect run_command("--species species --lots lots --dry-run").exit_code == 2

    write_file("more", tests_header + "X,2026-01-01,9,9,-18,5\nL-202,2026-01-01,9,10,-18,5\n")
    expect preview("more") == refused(
      "regrow: more: line 2: lot X isn't in the lots file\n"
        + "regrow: more: line 3: 10 seeds germinated, but only 9 were sown\n"
    )
  })
}

test "the longest gap is a whole number of years from 1 to 40" with scenarios {
  with_bank(() => {
    result = preview("--retest {each("41", "0", "-1", "2.5", "ten", "")}")
    expect result.exit_code == 2 and result.stdout == "" and result.stderr.contains("--retest")
  })
}

test "--min-seeds is a whole number from 1 to 1,000,000" with scenarios {
  with_bank(() => {
    result = preview("--min-seeds {each("0", "1000001", "-1", "2.5", "1e3", "1,500", "ten", "")}")
    expect result.exit_code == 2 and result.stdout == "" and result.stderr.contains("--min-seeds")
  })
}

test "--only for each of two curators is refused, and nothing is sent" with scenarios {
  with_bank(() => {
    since = checkpoint()
    expect send("--only ann@bank.example --only bo@bank.example")
      == refused("regrow: --only was given twice (see --help)\n")
    expect since.outgoing_calls("MAIL").is_empty()
  })
}

test "no option may be given twice, even with the same value" with scenarios {
  with_bank(() => {
    options: [Str] = [
      "--species species",
      "--lots lots",
      "--threshold 85",
      "--horizon 24",
      "--retest 10",
      "--min-seeds 500",
      "--today 2027-01-07",
      "--from seeds@bank.example",
      "--only bo@bank.example",
      "--no-tls",
      "--dry-run",
    ]

    // An option that's added later has to be added here too.
    in_help = run_command("--help").stdout.lines().map(line => line.trim().cut(' ').0)
    expect in_help.filter(word => word.starts_with("--")) == options.map(each => each.cut(' ').0)

    once = "{options.join(" ")} tests"
    expect run_command(once).exit_code == 0

    for option in options {
      refusal = refused("regrow: {option.cut(' ').0} was given twice (see --help)\n")
      expect run_command("{once} {option}") == refusal
      expect run_command("{option.replace(" ", "=")} {once}") == refusal
    }
  })
}

test "a second --dry-run is refused, and no message is printed" with scenarios {
  with_bank(() => {
    write_bank("L1,GB 1,Hordeum vulgare,ana@bank.example,2400", "", barley_row)
    expect preview("--dry-run") == refused("regrow: --dry-run was given twice (see --help)\n")
  })
}
