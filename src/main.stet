import cli
import io
import smtp
import system
import time { Date }
import zone
import server/mail
import ./csv_file { BadFile }
import ./delivery { Mailer, carries }
import ./inventory { Inventory }
import ./letter
import ./lots { Lot, Threshold }
import ./messages { Message }
import ./policy { GapYears, MinSeeds, Policy }

claim never uses network except [mail.send]
claim never uses mail.send except [run]

type Months = Int where it >= 0
type TestFiles = List<cli.File> where it.size > 0, "is required"

// Emails each curator the seed lots that are due for regrowing, or for a test.
data Options {
  species: cli.File,          // CSV of each species' default slope
  lots: cli.File,             // CSV of the lots and their curators
  tests: TestFiles,           // CSV of germination tests
  threshold: Threshold = 85,  // the germination below which a lot is regrown
  horizon: Months = 24,       // how far ahead to plan
  // also list the lots to test, with this as the longest gap between tests
  retest: GapYears?,
  min_seeds: MinSeeds?,  // also regrow the lots that have fewer seeds left than this
  today: Date?,          // plan as of this date
  sender: Text?,         // who the mail is from. It goes through the relay at $SMTP, a HOST:PORT
  only: Text?,           // write to this curator alone, as after a failure
  no_tls: Bool,          // for a relay on this machine that has no TLS
  dry_run: Bool,         // print the messages, and send nothing
}

Options is cli.Cli {
  tests as "TESTS",
  threshold as "--threshold PERCENT",
  horizon as "--horizon MONTHS",
  retest as "--retest YEARS",
  min_seeds as "--min-seeds COUNT",
  today as "--today DATE",
  sender as "--from ADDRESS",
  only as "--only CURATOR"
}

// The reasons why the run can't start.
data Refusal { reasons: List<Text> }

fn refusal(reason: Str) -> Refusal { Refusal { reasons: [reason] } }

fn complain(message: Str) { _ = io.report(1, "regrow: {system.unquoted_line(message)}") }

// Prints a line, or if it can't, as after `| head`, reports it on standard error and carries on.
fn announce(line: Str) {
  io.write_stdout("{line}\n") catch e { complain("{line} ({e.unquoted()})") }
}

// `reject_repeats` only covers the options that take a value. After `--`, every word is a file.
fn refuse_repeated_flags() {
  var seen = Set<Text>()
  for word in Env.args() {
    if word == "--" { return }
    if word.starts_with("--") and not seen.add(word) {
      fail refusal("{word} was given twice (see --help)")
    }
  }
}

fn local_date() -> Date {
  here = zone.local(system.time_zone()) catch e { fail refusal("{e}, so pass --today") }
  here.to_local(Clock.now()).date
}

fn read_policy(options: Options) -> Policy {
  claim if succeeds {
    result.threshold == options.threshold
      and result.retest == options.retest
      and result.min_seeds == options.min_seeds
      and (options.today is none or options.today == result.today)
      and result.today.plus_months(options.horizon) == result.horizon_end
  }

  today = options.today else local_date()
  horizon_end =
    today.plus_months(options.horizon) else fail refusal("--horizon goes past the year 9999")
  Policy {
    today,
    horizon_end,
    threshold: options.threshold,
    retest: options.retest,
    min_seeds: options.min_seeds,
  }
}

fn read_csv(file: cli.File, read: fn(Str) fails BadFile) {
  text = io.read_text(file.path()) catch e { fail refusal("{e.unquoted()}") }
  read(text) catch bad {
    fail Refusal { reasons: bad.problems.map(problem => "{file.text()}: {problem}") }
  }
}

fn read_lots(options: Options, today: Date) -> List<Lot> {
  claim if succeeds { result.all_distinct(lot => lot.id) }
  claim if succeeds {
    any Inventory.all_lots returned lots { identical(result, lots) }
  }

  claim before read_csv(file, _) {
    files = [options.species, options.lots] + options.tests
    read_csv.calls.size < files.size and identical(file, files[read_csv.calls.size])
  }

  // The lots are only taken once every file has been read, and none was refused.
  claim before Inventory.all_lots(_) {
    Inventory.read_tests.calls.size == options.tests.size
      and Inventory.read_species never failed
      and Inventory.read_lots never failed
      and Inventory.read_tests never failed
  }

  var bank = Inventory.new()
  read_csv(options.species, text => bank.read_species(text))
  read_csv(options.lots, text => bank.read_lots(text))
  for at, file in options.tests {
    invariant read_csv.calls.size == 2 + at

    read_csv(file, text => bank.read_tests(text, today))
  }

  bank.all_lots()
}

fn lots_of(take bank: List<Lot>, curator: Str) -> List<Lot> {
  claim if succeeds {
    identical(result, bank.filter(lot => lot.curator == curator.lower_ascii()))
  }

  address = curator.lower_ascii()
  bank.retain(lot => lot.curator == address)
  if bank.is_empty() { fail refusal("--only: no lot has the curator {curator}") }
  bank
}

fn print_message(message: Message, policy: Policy) {
  Console.print("To: {message.curator}\nSubject: {letter.subject(message, policy)}\n")
  Console.print(letter.body(message, policy))
}

fn open_mailer(options: Options) -> Mailer {
  given = options.sender else fail refusal("--from is required, unless this is a --dry-run")
  sender = smtp.Address.parse(given) else fail refusal("--from isn't an email address")
  Mailer.from_env(sender, options.no_tls) catch e { fail refusal("{e}") }
}

// Whether `email` carries the first of the planned messages that hasn't been tried yet.
spec fn is_next(email: smtp.Mail, planned: [Message], policy: Policy) -> Bool {
  tried = mail.send.calls.size
  tried < planned.size and carries(email, planned[tried], policy)
}

// Tries every message, even after a failure, and returns whether the relay accepted them all.
fn send_all(mailer: Mailer, planned: [Message], policy: Policy) -> Bool {
  claim Mailer.send.calls.size == planned.size
  claim mail.send.calls.size == planned.size
  claim before mail.send(_, email, _) { is_next(email, planned, policy) }
  claim result == (not Mailer.send returned :not_sent(_) and not Mailer.send returned :unconfirmed)

  var all_sent = true
  for at, message in planned {
    invariant mail.send.calls.size == at

    what = "{letter.lot_count(message)} to {message.curator}"
    outcome = mailer.send(message, policy)
    match outcome {
      :sent => announce("Sent {what}.")
      :not_sent(reason) => complain("couldn't send {what}: {reason}")
      :unconfirmed => complain("may not have sent {what}: the relay didn't confirm it")
    }

    if outcome != :sent { all_sent = false }
  }

  all_sent
}

spec fn chosen(bank: [Lot], options: Options) -> [Lot] {
  curator = options.only else return bank
  bank.filter(lot => lot.curator == curator.lower_ascii())
}

fn run(options: Options) -> u8 {
  claim if options.dry_run { mail.send never called }
  claim if succeeds and result == 0 and not options.dry_run { send_all returned true }

  // Any other way to print ends the program if the reader has gone, and would lose the later mails.
  claim never uses Stdout except [io.write_stdout, print_message]
  claim if not options.dry_run { print_message never called }

  // There's one plan, of all the lots that were read, or all of the chosen curator's.
  claim messages.plan.calls.size <= 1
  claim before messages.plan(lots, policy) {
    read_policy(options) returned policy
      and lots.all_distinct(lot => lot.id)
      and any read_lots returned bank { identical(lots, chosen(bank, options)) }
  }

  // The mails are the planned messages, each once, and none is left out.
  claim before mail.send(_, email, _) {
    any messages.plan(_, policy) returned planned { is_next(email, planned, policy) }
  }

  claim if succeeds and not options.dry_run {
    any messages.plan returned planned { mail.send.calls.size == planned.size }
  }

  // A run that's refused has sent nothing.
  claim if fails { mail.send never called }

  refuse_repeated_flags()
  policy = read_policy(options)
  var bank = read_lots(options, policy.today)
  if options.only is some(curator) { bank = lots_of(bank, curator) }

  planned = messages.plan(bank, policy)
  if options.dry_run {
    for message in planned { print_message(message, policy) }
  } else if not send_all(open_mailer(options), planned, policy) {
    return 1
  }

  if planned.is_empty() { announce("No lots are due by {policy.horizon_end}.") }
  0
}

fn main() -> u8 {
  claim cli.read<Options> called and run.calls.size <= 1
  claim after cli.read<Options> returned options { run(options) called }
  claim every run returned code { result == code }
  claim if run failed _ { result == 2 }

  options = cli.read<Options>("regrow", reject_repeats: true) catch e { return cli.report(e) }
  run(options) catch refused {
    for reason in refused.reasons { complain(reason) }
    2
  }
}
