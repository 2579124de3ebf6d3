// These tests run the real main on a simulated machine.
import server/scenarios { CommandResult, run_command, write_file }

const species_csv: [u8] = embed "../example/species.csv"
const lots_csv: [u8] = embed "../example/lots.csv"
const tests_csv: [u8] = embed "../example/tests.csv"
const expected_messages: [u8] = embed "../example/messages.txt"

const tests_header = "lot,date,sown,germinated,temperature,moisture\n"

fn with_bank(scene: fn()) {
  files: [(Str, [u8])] = [("species", species_csv), ("lots", lots_csv), ("tests", tests_csv)]
  scenarios.run(main, autostart: false, files: files, scene)
}

fn regrow(arguments: Str = "") -> CommandResult {
  run_command("--species species --lots lots --today 2027-01-07 tests {arguments}")
}

fn refused(stderr: Str) -> CommandResult { CommandResult { exit_code: 2, stderr } }

test "prints the example's messages" with scenarios {
  with_bank(() => {
    expect regrow() == CommandResult { stdout: expected_messages.utf8_lossy() }
  })
}

test "the horizon and the threshold decide what's due" with scenarios {
  with_bank(() => {
    expect regrow("--horizon 11").stdout.contains("B-101")
    expect not regrow("--horizon 10").stdout.contains("B-101")

    write_file("more", tests_header + "L-202,2026-01-01,100,99,-18,5\n")
    expect regrow("more --threshold 50")
      == CommandResult { stdout: "No lots are due by 2029-01-07.\n" }
  })
}

test "today comes from the clock" with scenarios {
  with_bank(() => {
    write_file("tests", tests_header)
    printed = run_command("--species species --lots lots tests").stdout
    expect printed.contains("As of {time.date(Clock.now())},")
  })
}

test "a lot's name can't add a line to the table" with scenarios {
  with_bank(() => {
    write_file("lots", lots_csv.utf8_lossy() + "\"X\nY\",A,Allium cepa,bo@bank.example,1\n")
    expect regrow().stdout.contains("2027-01-01  X\u{fffd}Y ")
  })
}

test "bad input is refused" with scenarios {
  with_bank(() => {
    expect regrow("more") == refused("regrow: more: no such file or folder\n")
    expect regrow("--horizon 9223372036854775807")
      == refused("regrow: --horizon goes past the year 9999\n")
    expect regrow("--threshold 100").exit_code == 2
    expect run_command("--species species --lots lots").exit_code == 2

    write_file("more", tests_header + "X,2026-01-01,9,9,-18,5\nL-202,2026-01-01,9,10,-18,5\n")
    expect regrow("more") == refused(
      "regrow: more: line 2: lot X isn't in the lots file\n"
        + "regrow: more: line 3: 10 seeds germinated, but only 9 were sown\n"
    )
  })
}
