// These tests run the real main on a simulated machine.
import server/scenarios {
  CommandResult, checkpoint, mail_relay_address, run_command, set_peer, set_peer_behavior, Behavior,
  start_command, write_file,
}

const species_csv: [u8] = embed "../example/species.csv"
const lots_csv: [u8] = embed "../example/lots.csv"
const tests_csv: [u8] = embed "../example/tests.csv"
const expected_messages: [u8] = embed "../example/messages.txt"

const curators: [Str] = ["ann@bank.example", "bo@bank.example"]
const tests_header = "lot,date,sown,germinated,temperature,moisture\n"
const barley_row = "Hordeum vulgare,0.02,-18,5,"

// Runs the scene with the bank of example/, in files named species, lots and tests.
fn with_bank(scene: fn()) {
  files: [(Str, [u8])] = [("species", species_csv), ("lots", lots_csv), ("tests", tests_csv)]
  settings: [Str] = ["SMTP={mail_relay_address("smtp")}"]
  scenarios.run(main, autostart: false, settings: settings, files: files, scene)
}

const bank_arguments = "--species species --lots lots --today 2027-01-07 tests"

fn regrow(arguments: Str = "") -> CommandResult { run_command("{bank_arguments} {arguments}") }

fn preview(arguments: Str = "") -> CommandResult { regrow("--dry-run {arguments}") }

fn send(arguments: Str = "") -> CommandResult { regrow("--from seeds@bank.example {arguments}") }

// Replaces the example's lots and tests by these rows, and its species too if one is given.
fn write_bank(lots: Str, tests: Str, species: Str? = none) {
  write_file("lots", "lot,accession,species,curator,seeds_remaining\n{lots}\n")
  write_file("tests", "{tests_header}{tests}\n")
  if species is some(row) {
    write_file("species", "species,default_slope,temperature,moisture,cw\n{row}\n")
  }
}

// What a dry run gives if it prints these messages.
fn printed(messages: Str) -> CommandResult { CommandResult { stdout: "{messages}\n\n" } }

fn refused(stderr: Str) -> CommandResult { CommandResult { exit_code: 2, stderr } }

// What a run gives if it can't mail Ann's two lots or Bo's three.
fn both_failed(how: Str, why: Str) -> CommandResult {
  stderr = "regrow: {how} 2 lots to ann@bank.example: {why}\n"
    + "regrow: {how} 3 lots to bo@bank.example: {why}\n"
  CommandResult { exit_code: 1, stderr }
}

test "prints the example's messages" with scenarios {
  with_bank(() => {
    expect preview() == CommandResult { stdout: expected_messages.utf8_lossy() }
  })
}

test "the horizon and the threshold decide what's due" with scenarios {
  with_bank(() => {
    expect preview("--horizon 11").stdout.contains("B-101")
    expect not preview("--horizon 10").stdout.contains("B-101")

    write_file("more", tests_header + "L-202,2026-01-01,100,99,-18,5\n")
    expect preview("more --threshold 50")
      == CommandResult { stdout: "No lots are due by 2029-01-07.\n" }
  })
}

test "four tests on two dates are too few, and a third date is enough" with scenarios {
  with_bank(() => {
    rows = "L-202,2016-01-01,100,95,-18,5\nL-202,2026-01-01,100,80,-18,5\n"
    write_file("more", tests_header + rows + rows)
    expect preview("more").stdout
      .contains("950  2026-01-01 80/100  below threshold, default slope (too few tests)\n")

    write_file("more", tests_header + rows + "L-202,2021-01-01,100,89,-18,5\n")
    expect preview("more").stdout.contains("950  2026-01-01 80/100  below threshold\n")
  })
}

test "today comes from the clock" with scenarios {
  with_bank(() => {
    write_file("tests", tests_header)
    stdout = run_command("--species species --lots lots --dry-run tests").stdout
    expect stdout.contains("As of {time.date(Clock.now())},")
  })
}

test "a lot's name can't add a line to the table" with scenarios {
  with_bank(() => {
    write_file("lots", lots_csv.utf8_lossy() + "\"X\nY\",A,Allium cepa,bo@bank.example,1\n")
    expect preview().stdout.contains("2027-01-01  X\u{fffd}Y ")
  })
}

test "bad input is refused" with scenarios {
  with_bank(() => {
    expect preview("more") == refused("regrow: more: no such file or folder\n")
    expect preview("--horizon 9223372036854775807")
      == refused("regrow: --horizon goes past the year 9999\n")
    expect preview("--threshold 100").exit_code == 2
    expect run_command("--species species --lots lots --dry-run").exit_code == 2

    write_file("more", tests_header + "X,2026-01-01,9,9,-18,5\nL-202,2026-01-01,9,10,-18,5\n")
    expect preview("more") == refused(
      "regrow: more: line 2: lot X isn't in the lots file\n"
        + "regrow: more: line 3: 10 seeds germinated, but only 9 were sown\n"
    )
  })
}

test "each curator is sent the message that a dry run prints" with scenarios {
  with_bank(() => {
    since = checkpoint()
    stdout = "Sent 2 lots to ann@bank.example.\nSent 3 lots to bo@bank.example.\n"
    expect send() == CommandResult { stdout }

    mails = since.outgoing_calls("MAIL").map(mail => {
      "To: {mail.header("to")}\nSubject: {mail.header("subject")}\n\n{mail.body}\n"
    })

    expect mails.join("").replace("\r\n", "\n") == expected_messages.utf8_lossy()
    for curator in curators { expect since.outgoing_calls("MAIL {curator}").size == 1 }
  })
}

test "a dry run or a bad file sends nothing" with scenarios {
  with_bank(() => {
    since = checkpoint()
    expect send("--dry-run").exit_code == 0
    expect send("lots").exit_code == 2
    expect since.outgoing_calls("MAIL").is_empty()
  })
}

test "each message that fails is reported" with scenarios {
  with_bank(() => {
    set_peer("smtp", :down)
    expect send() == both_failed("couldn't send", "can't reach the relay: connection refused")

    set_peer("smtp", :status(550))
    expect send() == both_failed("couldn't send", "the relay answered 550 as the scene has it")

    set_peer("smtp", each(:stall, :drop))
    expect send() == both_failed("may not have sent", "the relay didn't confirm it")
  })
}

test "a refused address doesn't hold up the other curators" with scenarios {
  with_bank(() => {
    set_peer_behavior("smtp", Behavior { response: :status(550), path: "ann@bank.example" })
    expect send() == CommandResult {
      exit_code: 1,
      stdout: "Sent 3 lots to bo@bank.example.\n",
      stderr: "regrow: couldn't send 2 lots to ann@bank.example: "
        + "the relay answered 550 as the scene has it\n",
    }
  })
}

test "every curator is mailed even if nobody reads the output" with scenarios {
  with_bank(() => {
    since = checkpoint()
    process = start_command("{bank_arguments} --from seeds@bank.example")
    process.close_output()
    exit_code = process.wait_for_exit(1m)
    for curator in curators { expect since.outgoing_calls("MAIL {curator}").size == 1 }
    expect exit_code == 0
    for curator in curators { expect process.stderr().contains("lots to {curator}.") }
  })
}

test "one curator's message can be sent by itself" with scenarios {
  with_bank(() => {
    since = checkpoint()
    expect send("--only Bo@bank.example")
      == CommandResult { stdout: "Sent 3 lots to bo@bank.example.\n" }
    expect send("--only bob@bank.example")
      == refused("regrow: --only: no lot has the curator bob@bank.example\n")
    expect since.outgoing_calls("MAIL").size == 1
  })
}

test "sending needs a sender and a relay" with scenarios {
  with_bank(() => {
    expect regrow() == refused("regrow: --from is required, unless this is a --dry-run\n")
    expect regrow("--from seeds") == refused("regrow: --from isn't an email address\n")

    arguments = "{bank_arguments} --from a@bank.example"
    expect run_command("SMTP= {arguments}")
      == refused("regrow: SMTP: set it to the relay's HOST:PORT\n")
    expect run_command("SMTP=log {arguments}").exit_code == 2
  })
}

test "a login only goes to its own host, over TLS" with scenarios {
  with_bank(() => {
    host = mail_relay_address("smtp").cut(':').0
    arguments = "{bank_arguments} --from a@bank.example"
    expect run_command("SMTP_LOGIN=ann:secret@{host} {arguments}").exit_code == 0
    expect run_command("SMTP_LOGIN=ann:secret@{host} {arguments} --no-tls").exit_code == 2
    expect run_command("SMTP_LOGIN=ann:secret@other.example {arguments}").exit_code == 2
  })
}

test "whatever fails, a curator gets one message or is named in an error" with scenarios {
  with_bank(() => {
    since = checkpoint()
    result = simulate(() => send())
    for curator in curators {
      copies = since.outgoing_calls("MAIL {curator}").size
      expect copies <= 1
      if result.exit_code == 0 or result.stdout.contains(curator) { expect copies == 1 }
      if result.exit_code == 1 and copies == 0 { expect result.stderr.contains(curator) }
    }
  })
}

test "harsh storage in the past doesn't hide a lot" with scenarios {
  with_bank(() => {
    lots = """
      B-101,GB 101,Hordeum vulgare,ann@bank.example,1200
      B-102,GB 102,Hordeum vulgare,ann@bank.example,1200
      B-103,GB 103,Hordeum vulgare,ann@bank.example,1200
      """
    tests = """
      B-101,2005-03-10,100,98,-20,5
      B-101,2015-03-10,100,94,-20,5
      B-101,2025-03-10,100,86,-20,5
      B-102,2005-03-10,100,98,-20,5
      B-102,2015-03-10,100,94,-20,15
      B-102,2025-03-10,100,86,-20,5
      B-103,2005-03-10,100,98,-20,5
      B-103,2015-03-10,100,94,20,5
      B-103,2025-03-10,100,86,-20,5
      """
    text = """
      To: ann@bank.example
      Subject: Seed regeneration: 3 lots due by 2029-01-07

      As of 2027-01-07, these lots of yours are due for regrowing by 2029-01-07.

      Due         Lot    Accession  Species          Seeds left  Latest test        Notes
      2026-01-01  B-101  GB 101     Hordeum vulgare       1,200  2025-03-10 86/100
      2027-05-01  B-102  GB 102     Hordeum vulgare       1,200  2025-03-10 86/100  default slope (slow fit)
      2027-05-01  B-103  GB 103     Hordeum vulgare       1,200  2025-03-10 86/100  default slope (slow fit)

      A lot is due from the month in which its germination is projected below 85%.
      * default slope (slow fit): its own tests would give it longer.
      """
    write_bank(lots, tests, "Hordeum vulgare,0.02,-20,5,")
    expect preview() == printed(text)
  })
}

test "a fit that barely falls doesn't hide a lot" with scenarios {
  with_bank(() => {
    lots = """
      L-201,GB 201,Lactuca sativa,ann@bank.example,1200
      L-202,GB 202,Lactuca sativa,ann@bank.example,1200
      L-203,GB 203,Lactuca sativa,ann@bank.example,1200
      """
    tests = """
      L-201,2005-03-10,200,177,-20,5
      L-201,2015-03-10,200,176,-20,5
      L-201,2025-03-10,200,176,-20,5
      L-202,2005-03-10,200,176,-20,5
      L-202,2015-03-10,200,176,-20,5
      L-202,2025-03-10,200,176,-20,5
      L-203,2025-03-10,200,176,-20,5
      """
    text = """
      To: ann@bank.example
      Subject: Seed regeneration: 3 lots due by 2029-01-07

      As of 2027-01-07, these lots of yours are due for regrowing by 2029-01-07.

      Due         Lot    Accession  Species         Seeds left  Latest test         Notes
      2027-12-01  L-201  GB 201     Lactuca sativa       1,200  2025-03-10 176/200  default slope (slow fit)
      2027-12-01  L-202  GB 202     Lactuca sativa       1,200  2025-03-10 176/200  default slope (no decline)
      2027-12-01  L-203  GB 203     Lactuca sativa       1,200  2025-03-10 176/200  default slope (too few tests)

      A lot is due from the month in which its germination is projected below 85%.
      * default slope (too few tests): projected at the species' usual decline.
      * default slope (no decline): its tests are level or rising.
      * default slope (slow fit): its own tests would give it longer.
      """
    write_bank(lots, tests, "Lactuca sativa,0.05,-20,5,")
    expect preview() == printed(text)
  })
}

test "the default slope only limits a lot whose latest tests all pass, and pools them"
    with scenarios {
  with_bank(() => {
    lots = """
      B-111,GB 111,Hordeum vulgare,ann@bank.example,1200
      B-112,GB 112,Hordeum vulgare,ann@bank.example,1200
      B-113,GB 113,Hordeum vulgare,ann@bank.example,1200
      """
    tests = """
      B-111,2005-03-10,100,98,-20,5
      B-111,2015-03-10,100,94,-20,15
      B-111,2025-03-10,100,80,-20,5
      B-112,2005-03-10,100,89,-20,5
      B-112,2015-03-10,100,88,-20,5
      B-112,2025-03-10,50,42,-20,5
      B-112,2025-03-10,50,44,-20,5
      B-113,2005-03-10,100,89,-20,5
      B-113,2015-03-10,100,88,-20,5
      B-113,2025-03-10,50,43,-20,5
      B-113,2025-03-10,100,87,-20,5
      """
    text = """
      To: ann@bank.example
      Subject: Seed regeneration: 3 lots due by 2029-01-07

      As of 2027-01-07, these lots of yours are due for regrowing by 2029-01-07.

      Due         Lot    Accession  Species          Seeds left  Latest test        Notes
      2025-03-01  B-111  GB 111     Hordeum vulgare       1,200  2025-03-10 80/100  below threshold
      2025-03-01  B-112  GB 112     Hordeum vulgare       1,200  2025-03-10 42/50   below threshold
      2028-11-01  B-113  GB 113     Hordeum vulgare       1,200  2025-03-10 43/50   default slope (slow fit)

      A lot is due from the month in which its germination is projected below 85%.
      * below threshold: the latest test fell short.
      * default slope (slow fit): its own tests would give it longer.
      """
    write_bank(lots, tests, "Hordeum vulgare,0.02,-20,5,")
    expect preview() == printed(text)
  })
}

test "a slow fit's limit follows the latest storage and the threshold" with scenarios {
  with_bank(() => {
    lots = """
      L-211,GB 211,Lactuca sativa,ann@bank.example,1200
      L-212,GB 212,Lactuca sativa,ann@bank.example,1200
      """
    tests = """
      L-211,2005-03-10,100,91,4,5
      L-211,2015-03-10,100,90,4,5
      L-211,2025-03-10,100,90,4,5
      L-212,2005-03-10,100,91,-20,5
      L-212,2015-03-10,100,90,-20,5
      L-212,2025-03-10,100,90,-20,5
      """
    text = """
      To: ann@bank.example
      Subject: Seed regeneration: 1 lot due by 2029-01-07

      As of 2027-01-07, these lots of yours are due for regrowing by 2029-01-07.

      Due         Lot    Accession  Species         Seeds left  Latest test        Notes
      2028-03-01  L-211  GB 211     Lactuca sativa       1,200  2025-03-10 90/100  default slope (slow fit)

      A lot is due from the month in which its germination is projected below 75%.
      * default slope (slow fit): its own tests would give it longer.
      """
    write_bank(lots, tests, "Lactuca sativa,0.05,-20,5,")
    expect preview("--threshold 75") == printed(text)
  })
}

test "a slow fit isn't flagged until the horizon reaches its limit" with scenarios {
  with_bank(() => {
    lots = "L-221,GB 221,Lactuca sativa,ann@bank.example,1200"
    tests = """
      L-221,2005-03-10,100,91,-20,5
      L-221,2015-03-10,100,90,-20,5
      L-221,2025-03-10,100,90,-20,5
      """
    write_bank(lots, tests, "Lactuca sativa,0.05,-20,5,")
    expect preview("--horizon 36") == CommandResult { stdout: "No lots are due by 2030-01-07.\n" }
    expect preview("--horizon 37").stdout.contains("2030-02-01  L-221")
  })
}

test "a moisture that was exported as a fraction is refused, and nothing is sent" with scenarios {
  with_bank(() => {
    since = checkpoint()
    problem = "line 2: moisture must be 1.0 to 100.0 (write 5 for 5%)\n"
    lots = "L-231,GB 231,Lactuca sativa,ann@bank.example,1200"
    write_bank(lots, "L-231,2025-03-10,200,176,-20,0.05", "Lactuca sativa,0.05,-20,5,")
    expect preview() == refused("regrow: tests: {problem}")
    expect send() == refused("regrow: tests: {problem}")

    write_bank(lots, "L-231,2025-03-10,200,176,-20,5", "Lactuca sativa,0.05,-20,0.99,")
    expect preview() == refused("regrow: species: {problem}")
    expect send() == refused("regrow: species: {problem}")
    expect since.outgoing_calls("MAIL").is_empty()
  })
}

test "a moisture of exactly 1 is accepted, and counts as 3" with scenarios {
  with_bank(() => {
    lots = """
      L-251,GB 251,Lactuca sativa,ann@bank.example,1200
      L-252,GB 252,Lactuca sativa,ann@bank.example,1200
      """
    tests = "L-251,2025-03-10,200,176,-20,1\nL-252,2025-03-10,200,176,-20,3"
    text = """
      To: ann@bank.example
      Subject: Seed regeneration: 2 lots due by 2029-01-07

      As of 2027-01-07, these lots of yours are due for regrowing by 2029-01-07.

      Due         Lot    Accession  Species         Seeds left  Latest test         Notes
      2027-12-01  L-251  GB 251     Lactuca sativa       1,200  2025-03-10 176/200  default slope (too few tests)
      2027-12-01  L-252  GB 252     Lactuca sativa       1,200  2025-03-10 176/200  default slope (too few tests)

      A lot is due from the month in which its germination is projected below 85%.
      * default slope (too few tests): projected at the species' usual decline.
      """
    write_bank(lots, tests, "Lactuca sativa,0.05,-20,1,")
    expect preview() == printed(text)
  })
}

test "a curator's lots to regrow and to retest are in one message" with scenarios {
  with_bank(() => {
    lots = """
      B-101,GB 101,Hordeum vulgare,ann@bank.example,2400
      B-102,GB 102,Hordeum vulgare,ann@bank.example,5100
      B-104,GB 104,Hordeum vulgare,ann@bank.example,3000
      L-201,GB 201,Lactuca sativa,bo@bank.example,1800
      L-202,GB 202,Lactuca sativa,bo@bank.example,950
      L-203,GB 203,Lactuca sativa,bo@bank.example,1200
      """
    tests = """
      B-101,1998-03-10,200,196,-18,5
      B-101,2008-04-02,200,190,-18,5
      B-101,2018-03-21,200,183,-18,5
      B-102,2005-02-14,200,198,-18,5
      B-102,2015-02-20,200,197,-18,5
      B-102,2025-03-03,200,195,-18,5
      B-104,1999-05-11,200,198,-18,5
      B-104,2009-05-12,200,194,-18,5
      B-104,2019-05-14,200,188,-18,5
      L-201,2023-05-08,100,91,-18,5
      L-203,2024-09-17,100,96,-18,5
      """
    text = """
      To: ann@bank.example
      Subject: Seed regeneration: 1 lot due and 1 lot to retest by 2029-01-07

      As of 2027-01-07, these lots of yours are due for regrowing by 2029-01-07.

      Due         Lot    Accession  Species          Seeds left  Latest test         Notes
      2027-12-01  B-101  GB 101     Hordeum vulgare       2,400  2018-03-21 183/200

      As of 2027-01-07, these lots of yours are due for a germination test by 2029-01-07.

      Test due    Lot    Accession  Species          Seeds left  Sow  Latest test         Regrow      Notes
      2023-11-01  B-104  GB 104     Hordeum vulgare       3,000  100  2019-05-14 188/200  2032-12-01

      A lot is due from the month in which its germination is projected below 85%.
      A test is due a third of the way to that month, but 12 to 120 months after the latest.

      To: bo@bank.example
      Subject: Seed regeneration: 1 lot due and 2 lots to retest by 2029-01-07

      As of 2027-01-07, these lots of yours are due for regrowing by 2029-01-07.

      Due         Lot    Accession  Species         Seeds left  Latest test        Notes
      2028-06-01  L-201  GB 201     Lactuca sativa       1,800  2023-05-08 91/100  default slope (too few tests)

      As of 2027-01-07, these lots of yours are due for a germination test by 2029-01-07.

      Test due    Lot    Accession  Species         Seeds left  Sow  Latest test        Regrow      Notes
      2027-01-01  L-202  GB 202     Lactuca sativa         950   95  -                  -           never tested
      2028-08-01  L-203  GB 203     Lactuca sativa       1,200  100  2024-09-17 96/100  2036-08-01  default slope (too few tests)

      A lot is due from the month in which its germination is projected below 85%.
      A test is due a third of the way to that month, but 12 to 120 months after the latest.
      * never tested: there's nothing to project from.
      * default slope (too few tests): projected at the species' usual decline.
      """
    write_bank(lots, tests)
    expect preview("--retest 10") == printed(text)

    since = checkpoint()
    stdout = "Sent 2 lots to ann@bank.example.\nSent 3 lots to bo@bank.example.\n"
    expect send("--retest 10") == CommandResult { stdout }
    expect since.outgoing_calls("MAIL").size == 2

    set_peer("smtp", :down)
    expect send("--retest 10")
      == both_failed("couldn't send", "can't reach the relay: connection refused")
  })
}

test "a test is due a third of the way to the regrow date, within limits" with scenarios {
  with_bank(() => {
    lots = """
      B-110,GB 110,Hordeum vulgare,ann@bank.example,4000
      L-210,GB 210,Lactuca sativa,ann@bank.example,4000
      L-211,GB 211,Lactuca sativa,ann@bank.example,4000
      B-111,GB 111,Hordeum vulgare,ann@bank.example,4000
      O-310,GB 310,Allium cepa,ann@bank.example,4000
      """
    tests = """
      B-110,2016-06-20,100,99,-18,5
      L-210,2026-12-15,100,88,-18,5
      L-211,2024-02-29,100,95,-18,5
      B-111,2003-04-07,200,187,-18,5
      B-111,2013-04-08,200,186,-18,5
      B-111,2023-04-10,100,92,-18,5
      B-111,2023-04-10,100,90,-18,5
      O-310,2015-08-03,100,95,-18,5
      O-310,2020-08-03,100,97,-18,5
      O-310,2025-08-04,100,96,-18,5
      """
    text = """
      To: ann@bank.example
      Subject: Seed regeneration: 5 lots to retest by 2029-01-07

      As of 2027-01-07, these lots of yours are due for a germination test by 2029-01-07.

      Test due    Lot    Accession  Species          Seeds left  Sow  Latest test        Regrow      Notes
      2026-06-01  B-110  GB 110     Hordeum vulgare       4,000  100  2016-06-20 99/100  2080-12-01  default slope (too few tests)
      2027-06-01  L-211  GB 211     Lactuca sativa        4,000  100  2024-02-29 95/100  2034-04-01  default slope (too few tests)
      2027-12-01  L-210  GB 210     Lactuca sativa        4,000  100  2026-12-15 88/100  2029-04-01  default slope (too few tests)
      2028-04-01  B-111  GB 111     Hordeum vulgare       4,000  100  2023-04-10 90/100  2038-06-01  default slope (slow fit)
      2028-07-01  O-310  GB 310     Allium cepa           4,000  100  2025-08-04 96/100  2034-07-01  default slope (no decline)

      A lot is due from the month in which its germination is projected below 85%.
      A test is due a third of the way to that month, but 12 to 120 months after the latest.
      * default slope (too few tests): projected at the species' usual decline.
      * default slope (no decline): its tests are level or rising.
      * default slope (slow fit): its own tests would give it longer.
      """
    write_bank(lots, tests)
    expect preview("--retest 10") == printed(text)
  })
}

test "a test is listed if it's due in the horizon's last month" with scenarios {
  with_bank(() => {
    lots = """
      B-120,GB 120,Hordeum vulgare,ann@bank.example,1500
      B-121,GB 121,Hordeum vulgare,ann@bank.example,1500
      B-122,GB 122,Hordeum vulgare,bo@bank.example,150
      """
    tests = """
      B-120,2024-01-31,100,99,-18,5
      B-121,2024-02-01,100,99,-18,5
      B-122,2024-02-01,100,99,-18,5
      """
    text = """
      To: ann@bank.example
      Subject: Seed regeneration: 1 lot to retest by 2029-01-07

      As of 2027-01-07, these lots of yours are due for a germination test by 2029-01-07.

      Test due    Lot    Accession  Species          Seeds left  Sow  Latest test        Regrow      Notes
      2029-01-01  B-120  GB 120     Hordeum vulgare       1,500  100  2024-01-31 99/100  2088-07-01  default slope (too few tests)

      A lot is due from the month in which its germination is projected below 85%.
      A test is due a third of the way to that month, but 12 to 60 months after the latest.
      * default slope (too few tests): projected at the species' usual decline.
      """
    write_bank(lots, tests)
    expect preview("--retest 5") == printed(text)
  })
}

test "a lot that can't spare a test is listed for regrowing" with scenarios {
  with_bank(() => {
    lots = """
      B-130,GB 130,Hordeum vulgare,ann@bank.example,1009
      B-131,GB 131,Hordeum vulgare,ann@bank.example,999
      B-132,GB 132,Hordeum vulgare,ann@bank.example,200
      B-133,GB 133,Hordeum vulgare,ann@bank.example,199
      B-134,GB 134,Hordeum vulgare,ann@bank.example,0
      B-135,GB 135,Hordeum vulgare,ann@bank.example,150
      B-136,GB 136,Hordeum vulgare,ann@bank.example,150
      B-137,GB 137,Hordeum vulgare,ann@bank.example,640
      """
    tests = """
      B-130,2015-03-10,100,98,-18,5
      B-131,2015-03-10,100,98,-18,5
      B-132,2015-03-10,100,98,-18,5
      B-133,2015-03-10,100,98,-18,5
      B-135,2026-10-12,50,41,-18,5
      B-136,2026-10-12,50,49,-18,5
      """
    text = """
      To: ann@bank.example
      Subject: Seed regeneration: 3 lots due and 4 lots to retest by 2029-01-07

      As of 2027-01-07, these lots of yours are due for regrowing by 2029-01-07.

      Due         Lot    Accession  Species          Seeds left  Latest test        Notes
      2020-09-01  B-135  GB 135     Hordeum vulgare         150  2026-10-12 41/50   below threshold, default slope (too few tests)
      2025-03-01  B-133  GB 133     Hordeum vulgare         199  2015-03-10 98/100  too few seeds to test, default slope (too few tests)
      2027-01-01  B-134  GB 134     Hordeum vulgare           0  -                  never tested, too few seeds to test

      As of 2027-01-07, these lots of yours are due for a germination test by 2029-01-07.

      Test due    Lot    Accession  Species          Seeds left  Sow  Latest test        Regrow      Notes
      2025-03-01  B-130  GB 130     Hordeum vulgare       1,009  100  2015-03-10 98/100  2066-01-01  default slope (too few tests)
      2025-03-01  B-131  GB 131     Hordeum vulgare         999   99  2015-03-10 98/100  2066-01-01  default slope (too few tests)
      2025-03-01  B-132  GB 132     Hordeum vulgare         200   20  2015-03-10 98/100  2066-01-01  default slope (too few tests)
      2027-01-01  B-137  GB 137     Hordeum vulgare         640   64  -                  -           never tested

      A lot is due from the month in which its germination is projected below 85%.
      A test is due a third of the way to that month, but 12 to 120 months after the latest.
      * below threshold: the latest test fell short.
      * never tested: there's nothing to project from.
      * too few seeds to test: it's due when its test would have been.
      * default slope (too few tests): projected at the species' usual decline.
      """
    write_bank(lots, tests)
    expect preview("--retest 10") == printed(text)

    without = """
      To: ann@bank.example
      Subject: Seed regeneration: 3 lots due by 2029-01-07

      As of 2027-01-07, these lots of yours are due for regrowing by 2029-01-07.

      Due         Lot    Accession  Species          Seeds left  Latest test       Notes
      2020-09-01  B-135  GB 135     Hordeum vulgare         150  2026-10-12 41/50  below threshold, default slope (too few tests)
      2027-01-01  B-134  GB 134     Hordeum vulgare           0  -                 never tested
      2027-01-01  B-137  GB 137     Hordeum vulgare         640  -                 never tested

      A lot is due from the month in which its germination is projected below 85%.
      * below threshold: the latest test fell short.
      * never tested: there's nothing to project from.
      * default slope (too few tests): projected at the species' usual decline.
      """
    expect preview() == printed(without)
  })
}

test "tests follow the other options, and ties are in the order of the lots file" with scenarios {
  with_bank(() => {
    lots = """
      B-140,GB 140,Hordeum vulgare,ann@bank.example,800
      L-242,GB 242,Lactuca sativa,bo@bank.example,800
      L-241,GB 241,Lactuca sativa,bo@bank.example,700
      L-240,GB 240,Lactuca sativa,bo@bank.example,600
      """
    tests = """
      B-140,2026-05-04,100,70,-18,5
      L-242,2020-11-30,100,97,-18,5
      L-241,2020-11-02,100,98,-18,5
      L-240,2019-07-01,100,99,-18,5
      """
    text = """
      To: bo@bank.example
      Subject: Seed regeneration: 3 lots to retest by 2027-01-07

      As of 2027-01-07, these lots of yours are due for a germination test by 2027-01-07.

      Test due    Lot    Accession  Species         Seeds left  Sow  Latest test        Regrow      Notes
      2020-07-01  L-240  GB 240     Lactuca sativa         600   60  2019-07-01 99/100  2047-01-01  default slope (too few tests)
      2021-11-01  L-242  GB 242     Lactuca sativa         800   80  2020-11-30 97/100  2041-01-01  default slope (too few tests)
      2021-11-01  L-241  GB 241     Lactuca sativa         700   70  2020-11-02 98/100  2043-10-01  default slope (too few tests)

      A lot is due from the month in which its germination is projected below 75%.
      A test is due a third of the way to that month, but 12 to 12 months after the latest.
      * default slope (too few tests): projected at the species' usual decline.
      """
    write_bank(lots, tests)
    expect preview("--horizon 0 --threshold 75 --retest 1 --only bo@bank.example") == printed(text)
  })
}

test "a message with nothing to retest is laid out as without --retest" with scenarios {
  with_bank(() => {
    text = """
      To: ann@bank.example
      Subject: Seed regeneration: 1 lot due by 2029-01-07

      As of 2027-01-07, these lots of yours are due for regrowing by 2029-01-07.

      Due         Lot    Accession  Species          Seeds left  Latest test  Notes
      2027-01-01  B-160  GB 160     Hordeum vulgare         199  -            never tested, too few seeds to test

      A lot is due from the month in which its germination is projected below 85%.
      * never tested: there's nothing to project from.
      * too few seeds to test: it's due when its test would have been.
      """
    write_bank("B-160,GB 160,Hordeum vulgare,ann@bank.example,199", "")
    expect preview("--retest 10") == printed(text)
  })
}

test "there may be nothing to regrow or to retest" with scenarios {
  with_bank(() => {
    write_bank(
      "B-150,GB 150,Hordeum vulgare,ann@bank.example,1500",
      "B-150,2026-03-10,100,99,-18,5",
    )
    expect preview("--retest 40") == CommandResult { stdout: "No lots are due by 2029-01-07.\n" }
  })
}

test "the longest gap is a whole number of years from 1 to 40" with scenarios {
  with_bank(() => {
    result = preview("--retest {each("41", "0", "-1", "2.5", "ten", "")}")
    expect result.exit_code == 2 and result.stdout == "" and result.stderr.contains("--retest")
  })
}

test "a lot that can't spare a test has the same date whatever the horizon" with scenarios {
  with_bank(() => {
    lots = """
      B-230,GB 230,Hordeum vulgare,ann@bank.example,150
      B-231,GB 231,Hordeum vulgare,ann@bank.example,150
      B-232,GB 232,Hordeum vulgare,ann@bank.example,200
      B-233,GB 233,Hordeum vulgare,ann@bank.example,150
      B-234,GB 234,Hordeum vulgare,ann@bank.example,150
      """
    tests = """
      B-230,2018-03-12,200,183,-18,5
      B-231,2002-03-11,200,195,-18,5
      B-231,2012-03-12,200,189,-18,5
      B-231,2022-03-14,200,179,-18,5
      B-232,2002-03-11,200,195,-18,5
      B-232,2012-03-12,200,189,-18,5
      B-232,2022-03-14,200,179,-18,5
      B-233,2026-09-01,400,341,-18,5
      B-234,2026-10-12,50,41,-18,5
      """
    text = """
      To: ann@bank.example
      Subject: Seed regeneration: 5 lots due by 2029-01-07

      As of 2027-01-07, these lots of yours are due for regrowing by 2029-01-07.

      Due         Lot    Accession  Species          Seeds left  Latest test         Notes
      2020-09-01  B-234  GB 234     Hordeum vulgare         150  2026-10-12 41/50    below threshold, default slope (too few tests)
      2023-10-01  B-230  GB 230     Hordeum vulgare         150  2018-03-12 183/200  too few seeds to test, default slope (too few tests)
      2024-03-01  B-231  GB 231     Hordeum vulgare         150  2022-03-14 179/200  too few seeds to test
      2027-03-01  B-233  GB 233     Hordeum vulgare         150  2026-09-01 341/400  default slope (too few tests)
      2028-04-01  B-232  GB 232     Hordeum vulgare         200  2022-03-14 179/200

      A lot is due from the month in which its germination is projected below 85%.
      * below threshold: the latest test fell short.
      * too few seeds to test: it's due when its test would have been.
      * default slope (too few tests): projected at the species' usual decline.
      """
    write_bank(lots, tests)
    expect preview("--retest 10") == printed(text)
    expect preview("--horizon 120 --retest 10") == printed(text.replace("2029-01-07", "2037-01-07"))
  })
}

test "a lot with fewer seeds than --min-seeds is due now, however well it germinates"
    with scenarios {
  with_bank(() => {
    lots = """
      B-200,GB 200,Hordeum vulgare,ann@bank.example,12
      B-201,GB 201,Hordeum vulgare,ann@bank.example,499
      B-202,GB 202,Hordeum vulgare,ann@bank.example,500
      B-203,GB 203,Hordeum vulgare,bo@bank.example,0
      """
    tests = """
      B-200,2004-05-10,100,99,-18,5
      B-200,2014-05-12,100,97,-18,5
      B-200,2024-05-14,100,94,-18,5
      B-201,2004-05-10,100,99,-18,5
      B-201,2014-05-12,100,97,-18,5
      B-201,2024-05-14,100,94,-18,5
      B-202,2004-05-10,100,99,-18,5
      B-202,2014-05-12,100,97,-18,5
      B-202,2024-05-14,100,94,-18,5
      B-203,2004-05-10,100,99,-18,5
      B-203,2014-05-12,100,97,-18,5
      B-203,2024-05-14,100,94,-18,5
      """
    text = """
      To: ann@bank.example
      Subject: Seed regeneration: 2 lots due by 2029-01-07

      As of 2027-01-07, these lots of yours are due for regrowing by 2029-01-07.

      Due         Lot    Accession  Species          Seeds left  Latest test        Notes
      2027-01-01  B-200  GB 200     Hordeum vulgare          12  2024-05-14 94/100  low stock
      2027-01-01  B-201  GB 201     Hordeum vulgare         499  2024-05-14 94/100  low stock

      A lot is due from the month in which its germination is projected below 85%.
      * low stock: its seed count is under 500.

      To: bo@bank.example
      Subject: Seed regeneration: 1 lot due by 2029-01-07

      As of 2027-01-07, these lots of yours are due for regrowing by 2029-01-07.

      Due         Lot    Accession  Species          Seeds left  Latest test        Notes
      2027-01-01  B-203  GB 203     Hordeum vulgare           0  2024-05-14 94/100  low stock

      A lot is due from the month in which its germination is projected below 85%.
      * low stock: its seed count is under 500.
      """
    write_bank(lots, tests)
    expect preview("--min-seeds 500") == printed(text)
    expect preview() == CommandResult { stdout: "No lots are due by 2029-01-07.\n" }

    only_bo = """
      To: bo@bank.example
      Subject: Seed regeneration: 1 lot due by 2027-01-07

      As of 2027-01-07, these lots of yours are due for regrowing by 2027-01-07.

      Due         Lot    Accession  Species          Seeds left  Latest test        Notes
      2027-01-01  B-203  GB 203     Hordeum vulgare           0  2024-05-14 94/100  low stock

      A lot is due from the month in which its germination is projected below 85%.
      * low stock: its seed count is under 1.
      """
    expect preview("--horizon 0 --min-seeds 1 --only bo@bank.example") == printed(only_bo)

    since = checkpoint()
    stdout = "Sent 2 lots to ann@bank.example.\nSent 1 lot to bo@bank.example.\n"
    expect send("--min-seeds 500") == CommandResult { stdout }
    expect since.outgoing_calls("MAIL").size == 2
  })
}

test "a low lot's mark comes before those of its regrow date" with scenarios {
  with_bank(() => {
    lots = """
      B-210,GB 210,Hordeum vulgare,ann@bank.example,4000
      B-211,GB 211,Hordeum vulgare,ann@bank.example,1200
      B-212,GB 212,Hordeum vulgare,ann@bank.example,900
      B-213,GB 213,Hordeum vulgare,ann@bank.example,1499
      B-214,GB 214,Hordeum vulgare,ann@bank.example,1500
      B-215,GB 215,Hordeum vulgare,ann@bank.example,3000
      B-216,GB 216,Hordeum vulgare,ann@bank.example,700
      """
    tests = """
      B-210,2002-03-11,200,195,-18,5
      B-210,2012-03-12,200,189,-18,5
      B-210,2022-03-14,200,179,-18,5
      B-211,2002-03-11,200,195,-18,5
      B-211,2012-03-12,200,189,-18,5
      B-211,2022-03-14,200,179,-18,5
      B-212,2025-06-16,100,98,-18,5
      B-215,2026-10-12,50,41,-18,5
      B-216,2004-05-10,100,96,-18,5
      B-216,2014-05-12,100,96,-18,5
      B-216,2024-05-14,100,97,-18,5
      """
    text = """
      To: ann@bank.example
      Subject: Seed regeneration: 7 lots due by 2029-01-07

      As of 2027-01-07, these lots of yours are due for regrowing by 2029-01-07.

      Due         Lot    Accession  Species          Seeds left  Latest test         Notes
      2020-09-01  B-215  GB 215     Hordeum vulgare       3,000  2026-10-12 41/50    below threshold, default slope (too few tests)
      2027-01-01  B-211  GB 211     Hordeum vulgare       1,200  2022-03-14 179/200  low stock
      2027-01-01  B-212  GB 212     Hordeum vulgare         900  2025-06-16 98/100   low stock, default slope (too few tests)
      2027-01-01  B-213  GB 213     Hordeum vulgare       1,499  -                   low stock, never tested
      2027-01-01  B-214  GB 214     Hordeum vulgare       1,500  -                   never tested
      2027-01-01  B-216  GB 216     Hordeum vulgare         700  2024-05-14 97/100   low stock, default slope (no decline)
      2028-04-01  B-210  GB 210     Hordeum vulgare       4,000  2022-03-14 179/200

      A lot is due from the month in which its germination is projected below 85%.
      * low stock: its seed count is under 1,500.
      * below threshold: the latest test fell short.
      * never tested: there's nothing to project from.
      * default slope (too few tests): projected at the species' usual decline.
      * default slope (no decline): its tests are level or rising.
      """
    write_bank(lots, tests)
    expect preview("--min-seeds 1500") == printed(text)
  })
}

test "a low lot isn't retested" with scenarios {
  with_bank(() => {
    lots = """
      B-220,GB 220,Hordeum vulgare,ann@bank.example,499
      B-221,GB 221,Hordeum vulgare,ann@bank.example,500
      B-222,GB 222,Hordeum vulgare,ann@bank.example,300
      B-223,GB 223,Hordeum vulgare,ann@bank.example,640
      B-224,GB 224,Hordeum vulgare,ann@bank.example,150
      B-225,GB 225,Hordeum vulgare,bo@bank.example,450
      """
    tests = """
      B-220,2015-03-10,100,98,-18,5
      B-221,2015-03-10,100,98,-18,5
      B-224,2026-10-12,50,49,-18,5
      B-225,2015-03-10,100,98,-18,5
      """
    text = """
      To: ann@bank.example
      Subject: Seed regeneration: 3 lots due and 2 lots to retest by 2029-01-07

      As of 2027-01-07, these lots of yours are due for regrowing by 2029-01-07.

      Due         Lot    Accession  Species          Seeds left  Latest test        Notes
      2027-01-01  B-220  GB 220     Hordeum vulgare         499  2015-03-10 98/100  low stock, default slope (too few tests)
      2027-01-01  B-222  GB 222     Hordeum vulgare         300  -                  low stock, never tested
      2027-01-01  B-224  GB 224     Hordeum vulgare         150  2026-10-12 49/50   low stock, default slope (too few tests)

      As of 2027-01-07, these lots of yours are due for a germination test by 2029-01-07.

      Test due    Lot    Accession  Species          Seeds left  Sow  Latest test        Regrow      Notes
      2025-03-01  B-221  GB 221     Hordeum vulgare         500   50  2015-03-10 98/100  2066-01-01  default slope (too few tests)
      2027-01-01  B-223  GB 223     Hordeum vulgare         640   64  -                  -           never tested

      A lot is due from the month in which its germination is projected below 85%.
      A test is due a third of the way to that month, but 12 to 120 months after the latest.
      * low stock: its seed count is under 500.
      * never tested: there's nothing to project from.
      * default slope (too few tests): projected at the species' usual decline.

      To: bo@bank.example
      Subject: Seed regeneration: 1 lot due by 2029-01-07

      As of 2027-01-07, these lots of yours are due for regrowing by 2029-01-07.

      Due         Lot    Accession  Species          Seeds left  Latest test        Notes
      2027-01-01  B-225  GB 225     Hordeum vulgare         450  2015-03-10 98/100  low stock, default slope (too few tests)

      A lot is due from the month in which its germination is projected below 85%.
      * low stock: its seed count is under 500.
      * default slope (too few tests): projected at the species' usual decline.
      """
    write_bank(lots, tests)
    expect preview("--retest 10 --min-seeds 500") == printed(text)
  })
}

test "a low lot whose regrow date has passed keeps that date" with scenarios {
  with_bank(() => {
    lots = """
      B-240,GB 240,Hordeum vulgare,ann@bank.example,12
      B-241,GB 241,Hordeum vulgare,ann@bank.example,12
      B-242,GB 242,Hordeum vulgare,ann@bank.example,12
      """
    tests = """
      B-241,2012-03-12,200,177,-18,5
      B-242,2026-10-12,50,41,-18,5
      """
    text = """
      To: ann@bank.example
      Subject: Seed regeneration: 3 lots due by 2029-01-07

      As of 2027-01-07, these lots of yours are due for regrowing by 2029-01-07.

      Due         Lot    Accession  Species          Seeds left  Latest test         Notes
      2020-05-01  B-241  GB 241     Hordeum vulgare          12  2012-03-12 177/200  low stock, default slope (too few tests)
      2020-09-01  B-242  GB 242     Hordeum vulgare          12  2026-10-12 41/50    low stock, below threshold, default slope (too few tests)
      2027-01-01  B-240  GB 240     Hordeum vulgare          12  -                   low stock, never tested

      A lot is due from the month in which its germination is projected below 85%.
      * low stock: its seed count is under 1,000,000.
      * below threshold: the latest test fell short.
      * never tested: there's nothing to project from.
      * default slope (too few tests): projected at the species' usual decline.
      """
    write_bank(lots, tests)
    expect preview("--min-seeds 1000000 {each("", "--retest 10")}") == printed(text)
  })
}

test "--min-seeds is a whole number from 1 to 1,000,000" with scenarios {
  with_bank(() => {
    result = preview("--min-seeds {each("0", "1000001", "-1", "2.5", "1e3", "1,500", "ten", "")}")
    expect result.exit_code == 2 and result.stdout == "" and result.stderr.contains("--min-seeds")
  })
}

test "--only for each of two curators is refused, and nothing is sent" with scenarios {
  with_bank(() => {
    since = checkpoint()
    expect send("--only ann@bank.example --only bo@bank.example")
      == refused("regrow: --only was given twice (see --help)\n")
    expect since.outgoing_calls("MAIL").is_empty()
  })
}

test "no option may be given twice, even with the same value" with scenarios {
  with_bank(() => {
    options: [Str] = [
      "--species species",
      "--lots lots",
      "--threshold 85",
      "--horizon 24",
      "--retest 10",
      "--min-seeds 500",
      "--today 2027-01-07",
      "--from seeds@bank.example",
      "--only bo@bank.example",
      "--no-tls",
      "--dry-run",
    ]

    // An option that's added later has to be added here too.
    in_help = run_command("--help").stdout.lines().map(line => line.trim().cut(' ').0)
    expect in_help.filter(word => word.starts_with("--")) == options.map(each => each.cut(' ').0)

    once = "{options.join(" ")} tests"
    expect run_command(once).exit_code == 0

    for option in options {
      refusal = refused("regrow: {option.cut(' ').0} was given twice (see --help)\n")
      expect run_command("{once} {option}") == refusal
      expect run_command("{option.replace(" ", "=")} {once}") == refusal
    }
  })
}

test "a cw of 0 is refused, and doesn't make damp storage harmless" with scenarios {
  with_bank(() => {
    lots = "L1,HV 1,Hordeum vulgare,ann@bank.example,2400"
    damp = "L1,2024-06-01,100,95,-18,8"
    write_bank(lots, damp, "Hordeum vulgare,0.02,-18,5,6.5")
    expect preview().stdout.contains("2025-11-01  L1 ")

    since = checkpoint()
    write_bank(lots, damp, "Hordeum vulgare,0.02,-18,5,0")
    expect preview() == refused("regrow: species: line 2: cw must be 1.0 to 10.0\n")
    expect send() == preview()
    expect since.outgoing_calls("MAIL").is_empty()

    write_bank(lots, "L1,2024-06-11,100,90,-18,8", "Hordeum vulgare,0.02,-18,5,1")
    expect preview("--horizon 120").stdout.contains("2032-02-01  L1 ")
  })
}

test "naming a file of tests twice changes nothing" with scenarios {
  with_bank(() => {
    expect preview("tests") == preview()

    lots = "L1,HV 1,Hordeum vulgare,ann@bank.example,2400"
    text = """
      To: ann@bank.example
      Subject: Seed regeneration: 1 lot due by 2029-01-07

      As of 2027-01-07, these lots of yours are due for regrowing by 2029-01-07.

      Due         Lot  Accession  Species          Seeds left  Latest test       Notes
      2027-06-01  L1   HV 1       Hordeum vulgare       2,400  1997-01-10 10/10  default slope (too few tests)

      A lot is due from the month in which its germination is projected below 85%.
      * default slope (too few tests): projected at the species' usual decline.
      """
    write_bank(lots, "L1,1997-01-10,10,10,-18,5", barley_row)
    expect preview(each("", "tests")) == printed(text)
  })
}

test "rows that are alike count as often as in the one file with the most" with scenarios {
  with_bank(() => {
    lots = """
      L1,HV 1,Hordeum vulgare,ann@bank.example,2400
      L2,HV 2,Hordeum vulgare,ann@bank.example,2400
      L3,HV 3,Hordeum vulgare,ann@bank.example,2400
      """
    tests = """
      L1,1997-01-10,10,10,-18,5
      L1,1997-01-10,10,10,-18,5
      L2,2012-06-11,25,23,-18,5
      L3,2006-06-11,100,97,-18,5
      L3,2016-06-11,100,93,-18,5
      L3,2026-06-11,100,88,-18,5
      """
    more = """
      L1,1997-01-10,10,10,-18.0,5.0
      L2,2012-06-11,25,23,-18,5
      L2,2012-06-11,25,23,-18,5
      L2,2012-06-11,25,25,-18,5
      L3,2026-06-11,100,88,-18,5
      """
    text = """
      To: ann@bank.example
      Subject: Seed regeneration: 3 lots due by 2047-01-07

      As of 2027-01-07, these lots of yours are due for regrowing by 2047-01-07.

      Due         Lot  Accession  Species          Seeds left  Latest test        Notes
      2030-02-01  L3   HV 3       Hordeum vulgare       2,400  2026-06-11 88/100
      2041-04-01  L2   HV 2       Hordeum vulgare       2,400  2012-06-11 23/25   default slope (too few tests)
      2043-03-01  L1   HV 1       Hordeum vulgare       2,400  1997-01-10 10/10   default slope (too few tests)

      A lot is due from the month in which its germination is projected below 85%.
      * default slope (too few tests): projected at the species' usual decline.
      """
    write_bank(lots, tests, barley_row)
    write_file("more", tests_header + more)
    expect preview("more --horizon 240") == printed(text)
  })
}

test "one pass doesn't outweigh a record of failures" with scenarios {
  with_bank(() => {
    lots = """
      L1,HV 1,Hordeum vulgare,ann@bank.example,2400
      L2,HV 2,Hordeum vulgare,ann@bank.example,2400
      L3,HV 3,Hordeum vulgare,ann@bank.example,2400
      L4,HV 4,Hordeum vulgare,ann@bank.example,2400
      """
    tests = """
      L1,2006-06-01,100,70,-18,5
      L1,2016-06-01,100,70,-18,5
      L1,2026-06-01,10,9,-18,5
      L2,2026-06-01,100,70,-18,5
      L2,2026-06-02,100,72,-18,5
      L2,2026-06-03,100,68,-18,5
      L2,2026-06-04,100,88,-18,5
      L3,2006-06-11,100,70,-18,5
      L3,2016-06-11,100,84,-18,5
      L3,2026-06-11,100,89,-18,5
      L4,2024-06-11,100,90,-18,8
      """
    text = """
      To: ann@bank.example
      Subject: Seed regeneration: 4 lots due by 2037-01-07

      As of 2027-01-07, these lots of yours are due for regrowing by 2037-01-07.

      Due         Lot  Accession  Species          Seeds left  Latest test        Notes
      2026-06-01  L1   HV 1       Hordeum vulgare       2,400  2026-06-01 9/10    poor record
      2026-06-01  L2   HV 2       Hordeum vulgare       2,400  2026-06-04 88/100  poor record
      2032-02-01  L4   HV 4       Hordeum vulgare       2,400  2024-06-11 90/100  default slope (too few tests)
      2035-12-01  L3   HV 3       Hordeum vulgare       2,400  2026-06-11 89/100  default slope (no decline)

      A lot is due from the month in which its germination is projected below 85%.
      * default slope (too few tests): projected at the species' usual decline.
      * default slope (no decline): its tests are level or rising.
      * poor record: its tests together still fall short.
      """
    write_bank(lots, tests, "Hordeum vulgare,0.02,-18,5,1")
    expect preview("--horizon 120") == printed(text)
    expect preview("--horizon 120 --retest 10") == preview("--horizon 120")
  })
}

test "a low early result doesn't hide a steep decline" with scenarios {
  with_bank(() => {
    lots = """
      L1,HV 1,Hordeum vulgare,ann@bank.example,2400
      L2,HV 2,Hordeum vulgare,ann@bank.example,2400
      L3,HV 3,Hordeum vulgare,ann@bank.example,2400
      L4,HV 4,Hordeum vulgare,ann@bank.example,2400
      L5,HV 5,Hordeum vulgare,ann@bank.example,2400
      """
    tests = """
      L1,2005-06-01,100,70,-18,5
      L1,2015-06-01,100,99,-18,5
      L1,2020-06-01,100,96,-18,5
      L1,2025-06-01,100,89,-18,5
      L2,2015-06-01,100,99,-18,5
      L2,2020-06-01,100,96,-18,5
      L2,2025-06-01,100,89,-18,5
      L3,2005-06-11,100,70,-18,5
      L3,2015-06-11,100,95,-18,5
      L3,2020-06-11,100,99,-18,5
      L3,2025-06-11,100,89,-18,5
      L4,2005-06-11,100,70,-18,5
      L4,2015-06-11,100,99,-18,5
      L4,2020-06-11,100,96,-18,5
      L4,2025-06-11,100,80,-18,5
      L5,1995-06-11,100,70,-18,5
      L5,2005-06-11,100,90,-18,5
      L5,2015-06-11,100,89,-18,5
      L5,2025-06-11,100,89,-18,5
      """
    text = """
      To: ann@bank.example
      Subject: Seed regeneration: 5 lots due by 2037-01-07

      As of 2027-01-07, these lots of yours are due for regrowing by 2037-01-07.

      Due         Lot  Accession  Species          Seeds left  Latest test        Notes
      2015-09-01  L4   HV 4       Hordeum vulgare       2,400  2025-06-11 80/100  below threshold, default slope (no decline)
      2027-02-01  L1   HV 1       Hordeum vulgare       2,400  2025-06-01 89/100  since best test
      2027-02-01  L2   HV 2       Hordeum vulgare       2,400  2025-06-01 89/100
      2034-12-01  L3   HV 3       Hordeum vulgare       2,400  2025-06-11 89/100  default slope (no decline)
      2034-12-01  L5   HV 5       Hordeum vulgare       2,400  2025-06-11 89/100  default slope (no decline)

      A lot is due from the month in which its germination is projected below 85%.
      * below threshold: the latest test fell short.
      * default slope (no decline): its tests are level or rising.
      * since best test: its earlier tests are left out.
      """
    write_bank(lots, tests, barley_row)
    expect preview("--horizon 120") == printed(text)
  })
}

test "a lot's next test follows the date that it has since its best" with scenarios {
  with_bank(() => {
    lots = """
      L1,HV 1,Hordeum vulgare,ann@bank.example,2400
      L2,HV 2,Hordeum vulgare,ann@bank.example,2400
      L3,HV 3,Hordeum vulgare,ann@bank.example,2400
      """
    tests = """
      L1,2000-06-11,100,72,-18,5
      L1,2008-06-11,100,98,-18,5
      L1,2016-06-11,100,98,-18,5
      L1,2024-06-11,100,92,-18,5
      L2,2002-06-11,50,50,-18,5
      L2,2002-06-11,50,30,-18,5
      L2,2012-06-11,100,99,-18,5
      L2,2018-06-11,100,97,-18,5
      L2,2024-06-11,100,93,-18,5
      L3,2005-06-01,100,70,-18,5
      L3,2015-06-01,100,99,-18,5
      L3,2020-06-01,100,96,-18,5
      L3,2025-06-01,100,89,-18,5
      """
    text = """
      To: ann@bank.example
      Subject: Seed regeneration: 1 lot due and 2 lots to retest by 2029-01-07

      As of 2027-01-07, these lots of yours are due for regrowing by 2029-01-07.

      Due         Lot  Accession  Species          Seeds left  Latest test        Notes
      2027-02-01  L3   HV 3       Hordeum vulgare       2,400  2025-06-01 89/100  since best test

      As of 2027-01-07, these lots of yours are due for a germination test by 2029-01-07.

      Test due    Lot  Accession  Species          Seeds left  Sow  Latest test        Regrow      Notes
      2026-06-01  L2   HV 2       Hordeum vulgare       2,400  100  2024-06-11 93/100  2030-08-01  since best test
      2027-06-01  L1   HV 1       Hordeum vulgare       2,400  100  2024-06-11 92/100  2033-07-01  since best test

      A lot is due from the month in which its germination is projected below 85%.
      A test is due a third of the way to that month, but 12 to 120 months after the latest.
      * since best test: its earlier tests are left out.
      """
    write_bank(lots, tests, barley_row)
    expect preview("--retest 10") == printed(text)
  })
}

test "a low lot has the marks for a poor record and for its best test" with scenarios {
  with_bank(() => {
    lots = """
      L1,HV 1,Hordeum vulgare,ann@bank.example,1200
      L2,HV 2,Hordeum vulgare,ann@bank.example,900
      L3,HV 3,Hordeum vulgare,ann@bank.example,900
      """
    tests = """
      L1,2002-03-11,200,195,-18,5
      L1,2012-03-12,200,189,-18,5
      L1,2022-03-14,200,177,-18,5
      L2,2005-06-01,100,70,-18,5
      L2,2015-06-01,100,99,-18,5
      L2,2020-06-01,100,96,-18,5
      L2,2025-06-01,100,89,-18,5
      L3,2006-06-01,100,70,-18,5
      L3,2016-06-01,100,70,-18,5
      L3,2026-06-01,10,9,-18,5
      """
    text = """
      To: ann@bank.example
      Subject: Seed regeneration: 3 lots due by 2029-01-07

      As of 2027-01-07, these lots of yours are due for regrowing by 2029-01-07.

      Due         Lot  Accession  Species          Seeds left  Latest test         Notes
      2026-06-01  L3   HV 3       Hordeum vulgare         900  2026-06-01 9/10     low stock, poor record
      2026-07-01  L1   HV 1       Hordeum vulgare       1,200  2022-03-14 177/200  low stock
      2027-01-01  L2   HV 2       Hordeum vulgare         900  2025-06-01 89/100   low stock, since best test

      A lot is due from the month in which its germination is projected below 85%.
      * low stock: its seed count is under 1,500.
      * poor record: its tests together still fall short.
      * since best test: its earlier tests are left out.
      """
    write_bank(lots, tests, barley_row)
    expect preview("--min-seeds 1500") == printed(text)
  })
}

test "the tests since the best can have a poor record of their own" with scenarios {
  with_bank(() => {
    lots = "L1,HV 1,Hordeum vulgare,ann@bank.example,2400"
    tests = """
      L1,1996-06-01,1000,300,-18,5
      L1,2006-06-01,10,10,-18,5
      L1,2010-06-01,100,70,-18,5
      L1,2016-06-01,100,70,-18,5
      L1,2026-06-01,100,86,-18,5
      """
    text = """
      To: ann@bank.example
      Subject: Seed regeneration: 1 lot due by 2029-01-07

      As of 2027-01-07, these lots of yours are due for regrowing by 2029-01-07.

      Due         Lot  Accession  Species          Seeds left  Latest test        Notes
      2026-06-01  L1   HV 1       Hordeum vulgare       2,400  2026-06-01 86/100  poor record, since best test

      A lot is due from the month in which its germination is projected below 85%.
      * poor record: its tests together still fall short.
      * since best test: its earlier tests are left out.
      """
    write_bank(lots, tests, barley_row)
    expect preview() == printed(text)
  })
}
