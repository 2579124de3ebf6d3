// These tests run the real main on a simulated machine.
import server/scenarios {
  CommandResult, checkpoint, mail_relay_address, run_command, set_peer, set_peer_behavior, Behavior,
  start_command, write_file,
}

const species_csv: [u8] = embed "../example/species.csv"
const lots_csv: [u8] = embed "../example/lots.csv"
const tests_csv: [u8] = embed "../example/tests.csv"
const expected_messages: [u8] = embed "../example/messages.txt"

const curators: [Str] = ["ann@bank.example", "bo@bank.example"]
const tests_header = "lot,date,sown,germinated,temperature,moisture\n"

fn with_bank(scene: fn()) {
  files: [(Str, [u8])] = [("species", species_csv), ("lots", lots_csv), ("tests", tests_csv)]
  settings: [Str] = ["SMTP={mail_relay_address("smtp")}"]
  scenarios.run(main, autostart: false, settings: settings, files: files, scene)
}

const bank_arguments = "--species species --lots lots --today 2027-01-07 tests"

fn regrow(arguments: Str = "") -> CommandResult { run_command("{bank_arguments} {arguments}") }

fn preview(arguments: Str = "") -> CommandResult { regrow("--dry-run {arguments}") }

fn send(arguments: Str = "") -> CommandResult { regrow("--from seeds@bank.example {arguments}") }

fn refused(stderr: Str) -> CommandResult { CommandResult { exit_code: 2, stderr } }

test "prints the example's messages" with scenarios {
  with_bank(() => {
    expect preview() == CommandResult { stdout: expected_messages.utf8_lossy() }
  })
}

test "the horizon and the threshold decide what's due" with scenarios {
  with_bank(() => {
    expect preview("--horizon 11").stdout.contains("B-101")
    expect not preview("--horizon 10").stdout.contains("B-101")

    write_file("more", tests_header + "L-202,2026-01-01,100,99,-18,5\n")
    expect preview("more --threshold 50")
      == CommandResult { stdout: "No lots are due by 2029-01-07.\n" }
  })
}

test "four tests on two dates are too few, and a third date is enough" with scenarios {
  with_bank(() => {
    rows = "L-202,2016-01-01,100,95,-18,5\nL-202,2026-01-01,100,80,-18,5\n"
    write_file("more", tests_header + rows + rows)
    expect preview("more").stdout
      .contains("950  2026-01-01 80/100  below threshold, default slope (too few tests)\n")

    write_file("more", tests_header + rows + "L-202,2021-01-01,100,89,-18,5\n")
    expect preview("more").stdout.contains("950  2026-01-01 80/100  below threshold\n")
  })
}

test "today comes from the clock" with scenarios {
  with_bank(() => {
    write_file("tests", tests_header)
    printed = run_command("--species species --lots lots --dry-run tests").stdout
    expect printed.contains("As of {time.date(Clock.now())},")
  })
}

test "a lot's name can't add a line to the table" with scenarios {
  with_bank(() => {
    write_file("lots", lots_csv.utf8_lossy() + "\"X\nY\",A,Allium cepa,bo@bank.example,1\n")
    expect preview().stdout.contains("2027-01-01  X\u{fffd}Y ")
  })
}

test "bad input is refused" with scenarios {
  with_bank(() => {
    expect preview("more") == refused("regrow: more: no such file or folder\n")
    expect preview("--horizon 9223372036854775807")
      == refused("regrow: --horizon goes past the year 9999\n")
    expect preview("--threshold 100").exit_code == 2
    expect run_command("--species species --lots lots --dry-run").exit_code == 2

    write_file("more", tests_header + "X,2026-01-01,9,9,-18,5\nL-202,2026-01-01,9,10,-18,5\n")
    expect preview("more") == refused(
      "regrow: more: line 2: lot X isn't in the lots file\n"
        + "regrow: more: line 3: 10 seeds germinated, but only 9 were sown\n"
    )
  })
}

test "each curator is sent the message that a dry run prints" with scenarios {
  with_bank(() => {
    since = checkpoint()
    stdout = "Sent 2 lots to ann@bank.example.\nSent 3 lots to bo@bank.example.\n"
    expect send() == CommandResult { stdout }

    mails = since.outgoing_calls("MAIL").map(mail => {
      "To: {mail.header("to")}\nSubject: {mail.header("subject")}\n\n{mail.body}\n"
    })

    expect mails.join("").replace("\r\n", "\n") == expected_messages.utf8_lossy()
    for curator in curators { expect since.outgoing_calls("MAIL {curator}").size == 1 }
  })
}

test "a dry run or a bad file sends nothing" with scenarios {
  with_bank(() => {
    since = checkpoint()
    expect send("--dry-run").exit_code == 0
    expect send("lots").exit_code == 2
    expect since.outgoing_calls("MAIL").is_empty()
  })
}

fn both_failed(how: Str, why: Str) -> CommandResult {
  stderr = "regrow: {how} 2 lots to ann@bank.example: {why}\n"
    + "regrow: {how} 3 lots to bo@bank.example: {why}\n"
  CommandResult { exit_code: 1, stderr }
}

test "each message that fails is reported" with scenarios {
  with_bank(() => {
    set_peer("smtp", :down)
    expect send() == both_failed("couldn't send", "can't reach the relay: connection refused")

    set_peer("smtp", :status(550))
    expect send() == both_failed("couldn't send", "the relay answered 550 as the scene has it")

    set_peer("smtp", each(:stall, :drop))
    expect send() == both_failed("may not have sent", "the relay didn't confirm it")
  })
}

test "a refused address doesn't hold up the other curators" with scenarios {
  with_bank(() => {
    set_peer_behavior("smtp", Behavior { response: :status(550), path: "ann@bank.example" })
    expect send() == CommandResult {
      exit_code: 1,
      stdout: "Sent 3 lots to bo@bank.example.\n",
      stderr: "regrow: couldn't send 2 lots to ann@bank.example: "
        + "the relay answered 550 as the scene has it\n",
    }
  })
}

test "every curator is mailed even if nobody reads the output" with scenarios {
  with_bank(() => {
    since = checkpoint()
    process = start_command("{bank_arguments} --from seeds@bank.example")
    process.close_output()
    exit_code = process.wait_for_exit(1m)
    for curator in curators { expect since.outgoing_calls("MAIL {curator}").size == 1 }
    expect exit_code == 0
    for curator in curators { expect process.stderr().contains("lots to {curator}.") }
  })
}

test "one curator's message can be sent by itself" with scenarios {
  with_bank(() => {
    since = checkpoint()
    expect send("--only Bo@bank.example")
      == CommandResult { stdout: "Sent 3 lots to bo@bank.example.\n" }
    expect send("--only bob@bank.example")
      == refused("regrow: --only: no lot has the curator bob@bank.example\n")
    expect since.outgoing_calls("MAIL").size == 1
  })
}

test "sending needs a sender and a relay" with scenarios {
  with_bank(() => {
    expect regrow() == refused("regrow: --from is required, unless this is a --dry-run\n")
    expect regrow("--from seeds") == refused("regrow: --from isn't an email address\n")

    arguments = "--species species --lots lots --today 2027-01-07 --from a@bank.example tests"
    expect run_command("SMTP= {arguments}")
      == refused("regrow: SMTP: set it to the relay's HOST:PORT\n")
    expect run_command("SMTP=log {arguments}").exit_code == 2
  })
}

test "a login only goes to its own host, over TLS" with scenarios {
  with_bank(() => {
    host = mail_relay_address("smtp").cut(':').0
    arguments = "--species species --lots lots --today 2027-01-07 --from a@bank.example tests"
    expect run_command("SMTP_LOGIN=ann:secret@{host} {arguments}").exit_code == 0
    expect run_command("SMTP_LOGIN=ann:secret@{host} {arguments} --no-tls").exit_code == 2
    expect run_command("SMTP_LOGIN=ann:secret@other.example {arguments}").exit_code == 2
  })
}

test "whatever fails, a curator gets one message or is named in an error" with scenarios {
  with_bank(() => {
    since = checkpoint()
    result = simulate(() => send())
    for curator in curators {
      copies = since.outgoing_calls("MAIL {curator}").size
      expect copies <= 1
      if result.exit_code == 0 or result.stdout.contains(curator) { expect copies == 1 }
      if result.exit_code == 1 and copies == 0 { expect result.stderr.contains(curator) }
    }
  })
}

// Replaces the bank by one species, stored at -20 °C, and these lots of Ann's. The accession of
// the lot B-101 is GB 101.
fn write_bank(species: Str, default_slope: F64, ids: [Str], tests: Str, moisture: Str = "5") {
  species_row = "{species},{default_slope},-20,{moisture},\n"
  lot_rows = ids.map(id => "{id},GB {id[2..]},{species},ann@bank.example,1200\n").join("")
  write_file("species", "species,default_slope,temperature,moisture,cw\n" + species_row)
  write_file("lots", "lot,accession,species,curator,seeds_remaining\n" + lot_rows)
  write_file("tests", "{tests_header}{tests}\n")
}

// What a dry run prints for Ann, given the text from her table on.
fn told_to_ann(count: Str, text: Str) -> CommandResult {
  stdout = """
    To: ann@bank.example
    Subject: Seed regeneration: {count} due by 2029-01-07

    As of 2027-01-07, these lots of yours are due for regrowing by 2029-01-07.

    {text}
    """
  CommandResult { stdout: stdout + "\n\n" }
}

test "harsh storage in the past doesn't hide a lot" with scenarios {
  with_bank(() => {
    tests = """
      B-101,2005-03-10,100,98,-20,5
      B-101,2015-03-10,100,94,-20,5
      B-101,2025-03-10,100,86,-20,5
      B-102,2005-03-10,100,98,-20,5
      B-102,2015-03-10,100,94,-20,15
      B-102,2025-03-10,100,86,-20,5
      B-103,2005-03-10,100,98,-20,5
      B-103,2015-03-10,100,94,20,5
      B-103,2025-03-10,100,86,-20,5
      """
    text = """
      Due         Lot    Accession  Species          Seeds left  Latest test        Notes
      2026-01-01  B-101  GB 101     Hordeum vulgare       1,200  2025-03-10 86/100
      2027-05-01  B-102  GB 102     Hordeum vulgare       1,200  2025-03-10 86/100  default slope (slow fit)
      2027-05-01  B-103  GB 103     Hordeum vulgare       1,200  2025-03-10 86/100  default slope (slow fit)

      A lot is due from the month in which its germination is projected below 85%.
      * default slope (slow fit): its own tests would give it longer.
      """
    write_bank("Hordeum vulgare", 0.02, ["B-101", "B-102", "B-103"], tests)
    expect preview() == told_to_ann("3 lots", text)
  })
}

test "a fit that barely falls doesn't hide a lot" with scenarios {
  with_bank(() => {
    tests = """
      L-201,2005-03-10,200,177,-20,5
      L-201,2015-03-10,200,176,-20,5
      L-201,2025-03-10,200,176,-20,5
      L-202,2005-03-10,200,176,-20,5
      L-202,2015-03-10,200,176,-20,5
      L-202,2025-03-10,200,176,-20,5
      L-203,2025-03-10,200,176,-20,5
      """
    text = """
      Due         Lot    Accession  Species         Seeds left  Latest test         Notes
      2027-12-01  L-201  GB 201     Lactuca sativa       1,200  2025-03-10 176/200  default slope (slow fit)
      2027-12-01  L-202  GB 202     Lactuca sativa       1,200  2025-03-10 176/200  default slope (no decline)
      2027-12-01  L-203  GB 203     Lactuca sativa       1,200  2025-03-10 176/200  default slope (too few tests)

      A lot is due from the month in which its germination is projected below 85%.
      * default slope (too few tests): projected at the species' usual decline.
      * default slope (no decline): its tests are level or rising.
      * default slope (slow fit): its own tests would give it longer.
      """
    write_bank("Lactuca sativa", 0.05, ["L-201", "L-202", "L-203"], tests)
    expect preview() == told_to_ann("3 lots", text)
  })
}

test "the default slope only limits a lot whose latest tests all pass, and pools them"
    with scenarios {
  with_bank(() => {
    tests = """
      B-111,2005-03-10,100,98,-20,5
      B-111,2015-03-10,100,94,-20,15
      B-111,2025-03-10,100,80,-20,5
      B-112,2005-03-10,100,89,-20,5
      B-112,2015-03-10,100,88,-20,5
      B-112,2025-03-10,50,42,-20,5
      B-112,2025-03-10,50,44,-20,5
      B-113,2005-03-10,100,89,-20,5
      B-113,2015-03-10,100,88,-20,5
      B-113,2025-03-10,50,43,-20,5
      B-113,2025-03-10,100,87,-20,5
      """
    text = """
      Due         Lot    Accession  Species          Seeds left  Latest test        Notes
      2025-03-01  B-111  GB 111     Hordeum vulgare       1,200  2025-03-10 80/100  below threshold
      2025-03-01  B-112  GB 112     Hordeum vulgare       1,200  2025-03-10 42/50   below threshold
      2028-11-01  B-113  GB 113     Hordeum vulgare       1,200  2025-03-10 43/50   default slope (slow fit)

      A lot is due from the month in which its germination is projected below 85%.
      * below threshold: the latest test fell short.
      * default slope (slow fit): its own tests would give it longer.
      """
    write_bank("Hordeum vulgare", 0.02, ["B-111", "B-112", "B-113"], tests)
    expect preview() == told_to_ann("3 lots", text)
  })
}

test "a slow fit's limit follows the latest storage and the threshold" with scenarios {
  with_bank(() => {
    tests = """
      L-211,2005-03-10,100,91,4,5
      L-211,2015-03-10,100,90,4,5
      L-211,2025-03-10,100,90,4,5
      L-212,2005-03-10,100,91,-20,5
      L-212,2015-03-10,100,90,-20,5
      L-212,2025-03-10,100,90,-20,5
      """
    text = """
      Due         Lot    Accession  Species         Seeds left  Latest test        Notes
      2028-03-01  L-211  GB 211     Lactuca sativa       1,200  2025-03-10 90/100  default slope (slow fit)

      A lot is due from the month in which its germination is projected below 75%.
      * default slope (slow fit): its own tests would give it longer.
      """
    write_bank("Lactuca sativa", 0.05, ["L-211", "L-212"], tests)
    expect preview("--threshold 75") == told_to_ann("1 lot", text)
  })
}

test "a slow fit isn't flagged until the horizon reaches its limit" with scenarios {
  with_bank(() => {
    tests = """
      L-221,2005-03-10,100,91,-20,5
      L-221,2015-03-10,100,90,-20,5
      L-221,2025-03-10,100,90,-20,5
      """
    write_bank("Lactuca sativa", 0.05, ["L-221"], tests)
    expect preview("--horizon 36") == CommandResult { stdout: "No lots are due by 2030-01-07.\n" }
    expect preview("--horizon 37").stdout.contains("2030-02-01  L-221")
  })
}

test "a moisture that was exported as a fraction is refused, and nothing is sent" with scenarios {
  with_bank(() => {
    since = checkpoint()
    problem = "line 2: moisture must be 1.0 to 100.0 (write 5 for 5%)\n"
    write_bank("Lactuca sativa", 0.05, ["L-231"], "L-231,2025-03-10,200,176,-20,0.05")
    expect preview() == refused("regrow: tests: {problem}")
    expect send() == refused("regrow: tests: {problem}")

    write_bank("Lactuca sativa", 0.05, ["L-241"], "L-241,2025-03-10,200,176,-20,5", "0.99")
    expect preview() == refused("regrow: species: {problem}")
    expect send() == refused("regrow: species: {problem}")
    expect since.outgoing_calls("MAIL").is_empty()
  })
}

test "a moisture of exactly 1 is accepted, and counts as 3" with scenarios {
  with_bank(() => {
    tests = "L-251,2025-03-10,200,176,-20,1\nL-252,2025-03-10,200,176,-20,3"
    text = """
      Due         Lot    Accession  Species         Seeds left  Latest test         Notes
      2027-12-01  L-251  GB 251     Lactuca sativa       1,200  2025-03-10 176/200  default slope (too few tests)
      2027-12-01  L-252  GB 252     Lactuca sativa       1,200  2025-03-10 176/200  default slope (too few tests)

      A lot is due from the month in which its germination is projected below 85%.
      * default slope (too few tests): projected at the species' usual decline.
      """
    write_bank("Lactuca sativa", 0.05, ["L-251", "L-252"], tests, "1")
    expect preview() == told_to_ann("2 lots", text)
  })
}
