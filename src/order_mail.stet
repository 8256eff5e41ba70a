// Tells a resident when the office has made their order ready, or has cancelled it.
import error
import json { Json }
import smtp
import server/backend { Tx }
import server/jobs
import server/mail
import ../share/order_status { Stage }
import ./access { Opened }
import ./mail_settings
import ./state { database, State }

// The server doesn't know which language a resident reads, so each mail has both.
pub table News | english: Str          | chinese: Str {
  ready        | "is ready to collect" | "可以領取"
  cancelled    | "has been cancelled"  | "已取消"
}

table News.stage(self) -> Stage {
  :ready     => :ready
  :cancelled => :cancelled
}

data Notice { email: Text, number: Int, news: News }

Notice is Json { is_saved = true }

data Notices {}

Notices is jobs.Queue {
  name = "order-notices"
  Value = Notice
}

// The mail is queued in the same change as the order, so a crash can't lose it.
pub fn queue(edit tx: Tx, opened: Opened, news: News) {
  email = tx.members.get(opened.owner)?.name else return
  Notices {}.add(edit tx, opened.owner, Notice { email, number: opened.number, news })
}

// A mail about an order waits as long as an outage lasts.
pub const patiently = jobs.Options { give_up: :not_ever }

// Such a queue would also go on offering a mail that the relay has refused outright.
pub fn require_sent(verdict: error.Verdict<Text>) {
  if verdict is :give_up(reason, _) { fail jobs.give_up(reason) }
  jobs.require_sent(verdict)
}

// Runs until the server stops.
pub fn send_queued() {
  Notices {}.run_calls(database, :one_peer, job => send(job.value), options: patiently)
}

// A mail can wait for days if the relay is down, and mails don't go out in order.
fn is_still_true(db: State, notice: Notice) -> Bool {
  at_stage = db.orders.all_with_key(it => it.stage, notice.news.stage().name)
  at_stage.from(notice.number).through(notice.number).count() > 0
}

// A mail may be read after the order has moved on, so it leaves the details to the order's page.
fn send(notice: Notice) {
  if not is_still_true(database.state(), notice) { return }
  Notice { email, number, news } = notice
  subject: Text = "Order {number} {news.english} 訂單 {number} {news.chinese}"
  message = about_order(number, email, subject, subject)
  require_sent(mail.try_send_smtp(mail_settings.mailer().relay, "", message))
}

// Returns a mail whose text ends with a link to the order.
pub fn about_order(number: Int, email: Str, subject: Str, text: Str) -> smtp.Mail {
  sender = mail_settings.mailer().sender
  address =
    smtp.Address.parse_international(email) else fail jobs.give_up(error.other("bad address"))
  link: Href = "{mail_settings.site_url()}/orders/{number}"
  smtp.Mail {
    sender: smtp.Mailbox { name: "Fittings for Your Flat", address: sender },
    to: [smtp.Mailbox { name: "", address }],
    subject,
    text: "{text}\n\n{link}\n",
  }
}
