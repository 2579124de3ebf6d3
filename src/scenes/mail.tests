// Scenes of sending the messages, and of a relay that fails.
import server/scenarios {
  Behavior, CommandResult, checkpoint, mail_relay_address, run_command, set_peer, set_peer_behavior,
  start_command,
}
import ../main { bank_arguments, both_failed, expected_messages, refused, regrow, send, with_bank }

const curators: [Str] = ["ann@bank.example", "bo@bank.example"]

test "each curator is sent the message that a dry run prints" with scenarios {
  with_bank(() => {
    since = checkpoint()
    stdout = "Sent 2 lots to ann@bank.example.\nSent 3 lots to bo@bank.example.\n"
    expect send() == CommandResult { stdout }

    mails = since.outgoing_calls("MAIL").map(mail => {
      "To: {mail.header("to")}\nSubject: {mail.header("subject")}\n\n{mail.body}\n"
    })

    expect mails.join("").replace("\r\n", "\n") == expected_messages.utf8_lossy()
    for curator in curators { expect since.outgoing_calls("MAIL {curator}").size == 1 }
  })
}

test "one curator's message can be sent by itself" with scenarios {
  with_bank(() => {
    since = checkpoint()
    expect send("--only Bo@bank.example")
      == CommandResult { stdout: "Sent 3 lots to bo@bank.example.\n" }
    expect send("--only bob@bank.example")
      == refused("regrow: --only: no lot has the curator bob@bank.example\n")
    expect since.outgoing_calls("MAIL").size == 1
  })
}

test "a dry run or a bad file sends nothing" with scenarios {
  with_bank(() => {
    since = checkpoint()
    expect send("--dry-run").exit_code == 0
    expect send("lots").exit_code == 2
    expect since.outgoing_calls("MAIL").is_empty()
  })
}

test "sending needs a sender and a relay" with scenarios {
  with_bank(() => {
    expect regrow() == refused("regrow: --from is required, unless this is a --dry-run\n")
    expect regrow("--from seeds") == refused("regrow: --from isn't an email address\n")

    arguments = "{bank_arguments} --from a@bank.example"
    expect run_command("SMTP= {arguments}")
      == refused("regrow: SMTP: set it to the relay's HOST:PORT\n")
    expect run_command("SMTP=log {arguments}").exit_code == 2
  })
}

test "a login only goes to its own host, over TLS" with scenarios {
  with_bank(() => {
    host = mail_relay_address("smtp").cut(':').0
    arguments = "{bank_arguments} --from a@bank.example"
    expect run_command("SMTP_LOGIN=ann:secret@{host} {arguments}").exit_code == 0
    expect run_command("SMTP_LOGIN=ann:secret@{host} {arguments} --no-tls").exit_code == 2
    expect run_command("SMTP_LOGIN=ann:secret@other.example {arguments}").exit_code == 2
  })
}

test "each message that fails is reported" with scenarios {
  with_bank(() => {
    set_peer("smtp", :down)
    expect send() == both_failed("couldn't send", "can't reach the relay: connection refused")

    set_peer("smtp", :status(550))
    expect send() == both_failed("couldn't send", "the relay answered 550 as the scene has it")

    set_peer("smtp", each(:stall, :drop))
    expect send() == both_failed("may not have sent", "the relay didn't confirm it")
  })
}

test "a refused address doesn't hold up the other curators" with scenarios {
  with_bank(() => {
    set_peer_behavior("smtp", Behavior { response: :status(550), path: "ann@bank.example" })
    expect send() == CommandResult {
      exit_code: 1,
      stdout: "Sent 3 lots to bo@bank.example.\n",
      stderr: "regrow: couldn't send 2 lots to ann@bank.example: "
        + "the relay answered 550 as the scene has it\n",
    }
  })
}

test "every curator is mailed even if nobody reads the output" with scenarios {
  with_bank(() => {
    since = checkpoint()
    process = start_command("{bank_arguments} --from seeds@bank.example")
    process.close_output()
    exit_code = process.wait_for_exit(1m)
    for curator in curators { expect since.outgoing_calls("MAIL {curator}").size == 1 }
    expect exit_code == 0
    for curator in curators { expect process.stderr().contains("lots to {curator}.") }
  })
}

test "whatever fails, a curator gets one message or is named in an error" with scenarios {
  with_bank(() => {
    since = checkpoint()
    result = simulate(() => send())
    for curator in curators {
      copies = since.outgoing_calls("MAIL {curator}").size
      expect copies <= 1
      if result.exit_code == 0 or result.stdout.contains(curator) { expect copies == 1 }
      if result.exit_code == 1 and copies == 0 { expect result.stderr.contains(curator) }
    }
  })
}
