// What the two kinds of mail about an order share. Each is queued in the change that causes it,
// waits out any outage, and is dropped if it's no longer true when its turn comes. The server
// doesn't know which language a resident reads, so each has both. They differ like this:
//
//                  order_mail.stet               correction_mail.stet
//   Says           it's ready, or cancelled      the records give another part
//   Queued by      the clerk's mutation          any change to the records
//   A newer one    waits beside it               takes its place
//   Addressed      when it's queued              when it's sent
//   True while     the order is at that stage    the resident still has that to decide
//   Checked        before each attempt           then, and again just before its last line
//   Sent by        `send`                        `send_if`
import error
import smtp
import server/jobs
import server/mail
import ./mail_settings

// A link to the order is added to `text`.
pub data Letter { order_number: Int, email: Text, subject: Text, text: Text }

// A queue that's run with these options waits as long as an outage lasts.
pub const patiently = jobs.Options { give_up: :not_ever }

// Once this has begun, the mail goes whatever happens to the order.
pub fn send(letter: Letter) {
  message = message_of(letter)
  require_sent(mail.try_send_smtp(mail_settings.mailer().relay, "", message))
}

// A relay may be slow to answer, so this asks `is_still_true` just before the mail's last line.
// Attempts with the same `key` share a message id, by which a mailbox can hide a second copy.
pub fn send_if(letter: Letter, key: Str, is_still_true: fn() -> Bool) {
  message = message_of(letter)
  relay = mail_settings.mailer().relay
  require_sent(mail.try_send_smtp_if(relay, key, message, () => is_still_true()))
}

// Without this, a patient queue would go on offering a mail that the relay has refused outright.
fn require_sent(verdict: error.Verdict<Text>) {
  if verdict is :give_up(reason, _) { fail jobs.give_up(reason) }
  jobs.require_sent(verdict)
}

fn message_of(letter: Letter) -> smtp.Mail {
  sender = mail_settings.mailer().sender
  address = smtp.Address.parse_international(letter.email)
    else fail jobs.give_up(error.other("bad address"))
  link: Href = "{mail_settings.site_url()}/orders/{letter.order_number}"
  smtp.Mail {
    sender: smtp.Mailbox { name: "Fittings for Your Flat", address: sender },
    to: [smtp.Mailbox { name: "", address }],
    subject: letter.subject,
    text: "{letter.text}\n\n{link}\n",
  }
}
