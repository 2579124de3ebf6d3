// A scene runs the real main on a simulated machine. This file has the helpers for them all, and
// scenes/ has a file of them for each topic.
import server/scenarios { CommandResult, mail_relay_address, run_command, write_file }

const species_csv: [u8] = embed "../example/species.csv"
const lots_csv: [u8] = embed "../example/lots.csv"
const tests_csv: [u8] = embed "../example/tests.csv"
pub const expected_messages: [u8] = embed "../example/messages.txt"

pub const tests_header = "lot,date,sown,germinated,temperature,moisture\n"
pub const barley_row = "Hordeum vulgare,0.02,-18,5,"

// Runs the scene with the bank of example/, in files named species, lots and tests.
pub fn with_bank(scene: fn()) {
  files: [(Str, [u8])] = [("species", species_csv), ("lots", lots_csv), ("tests", tests_csv)]
  settings: [Str] = ["SMTP={mail_relay_address("smtp")}"]
  scenarios.run(main, autostart: false, settings: settings, files: files, scene)
}

pub const bank_arguments = "--species species --lots lots --today 2027-01-07 tests"

pub fn regrow(arguments: Str = "") -> CommandResult { run_command("{bank_arguments} {arguments}") }

pub fn preview(arguments: Str = "") -> CommandResult { regrow("--dry-run {arguments}") }

pub fn send(arguments: Str = "") -> CommandResult {
  regrow("--from seeds@bank.example {arguments}")
}

// Replaces the example's lots and tests by these rows, and its species too if one is given.
pub fn write_bank(lots: Str, tests: Str, species: Str? = none) {
  write_file("lots", "lot,accession,species,curator,seeds_remaining\n{lots}\n")
  write_file("tests", "{tests_header}{tests}\n")
  if species is some(row) {
    write_file("species", "species,default_slope,temperature,moisture,cw\n{row}\n")
  }
}

// What a dry run gives if it prints these messages.
pub fn printed(messages: Str) -> CommandResult { CommandResult { stdout: "{messages}\n\n" } }

pub fn refused(stderr: Str) -> CommandResult { CommandResult { exit_code: 2, stderr } }

// What a run gives if it can't mail Ann's two lots or Bo's three.
pub fn both_failed(how: Str, why: Str) -> CommandResult {
  stderr = "regrow: {how} 2 lots to ann@bank.example: {why}\n"
    + "regrow: {how} 3 lots to bo@bank.example: {why}\n"
  CommandResult { exit_code: 1, stderr }
}

test "prints the example's messages" with scenarios {
  with_bank(() => {
    expect preview() == CommandResult { stdout: expected_messages.utf8_lossy() }
  })
}

test "a lot's name can't add a line to the table" with scenarios {
  with_bank(() => {
    write_file("lots", lots_csv.utf8_lossy() + "\"X\nY\",A,Allium cepa,bo@bank.example,1\n")
    expect preview().stdout.contains("2027-01-01  X\u{fffd}Y ")
  })
}
