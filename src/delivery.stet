// Emails a message through the SMTP relay that the environment names.
import settings
import smtp { Address, Mail, Mailbox }
import server/mail
import ./letter
import ./messages { Message }
import ./policy { Policy }

// `unconfirmed` means that the relay had the whole mail, and then never said whether it took it.
pub type Outcome = sent | not_sent(reason: Text) | unconfirmed

pub type Mailer { relay: mail.Relay, sender: Address }

// The library only allows a relay without TLS on this machine, and never sends it a password.
pub fn Mailer.from_env(take sender: Address, no_tls: Bool) -> Mailer {
  // The library would also take SMTP=log, and then report mail as accepted without sending it.
  if settings.peer("SMTP") is none {
    fail settings.invalid("SMTP", "set it to the relay's HOST:PORT")
  }

  var relay = if no_tls { mail.relay_plain("SMTP") } else { mail.relay("SMTP") }
  if settings.has("SMTP_LOGIN") { relay = relay.with_login_from_env("SMTP_LOGIN") }
  Mailer { relay, sender }
}

// Whether `email` says what `message` does, and goes to its curator and to nobody else.
pub spec fn carries(email: Mail, message: Message, policy: Policy) -> Bool {
  email.to.size == 1
    and email.to[0].address.as_str() == message.curator
    and email.cc.is_empty()
    and email.bcc.is_empty()
    and email.subject == letter.subject(message, policy)
    and email.text == letter.body(message, policy)
}

fn compose(message: Message, policy: Policy, take sender: Address) -> Mail {
  claim carries(result, message, policy)

  curator = Address.parse(message.curator) else panic("the address was checked as it was read")
  Mail {
    sender: Mailbox { name: "", address: sender },
    to: [Mailbox { name: "", address: curator }],
    subject: letter.subject(message, policy),
    text: letter.body(message, policy),
    headers: [smtp.Header { name: "Auto-Submitted", value: "auto-generated" }],
  }
}

fn explain(receipt: mail.Receipt) -> Text {
  if receipt.connect_error is some(why) { return "can't reach the relay: {why}" }
  if receipt.code != 0 { return "the relay answered {receipt.code} {receipt.message}" }
  "the exchange with the relay failed at its {receipt.stage.name} step"
}

// Makes one attempt. A second one after a lost reply could deliver the message twice.
pub fn Mailer.send(self, message: Message, policy: Policy) -> Outcome {
  claim mail.send.calls.size == 1
  claim before mail.send(_, email, _) { carries(email, message, policy) }
  claim (result == :sent) == (mail.send returned :accepted(_))

  match mail.send(@relay, compose(message, policy, @sender), mail.Options {}) {
    :accepted(_) => :sent
    :rejected(receipt) | :retry(receipt) => :not_sent(explain(receipt))
    :outcome_unknown(_) => :unconfirmed
    :partly_accepted(_) => panic("the mail has one recipient")
  }
}
