// Tells a resident when the office has made their order ready, or has cancelled it.
// resident_mail.stet compares this with the mail about a correction.
import json { Json }
import server/backend { Tx }
import server/jobs
import ../share/order_status { Stage }
import ./access { Opened }
import ./resident_mail { Letter, patiently }
import ./state { database, State }

pub table News | english: Str          | chinese: Str {
  ready        | "is ready to collect" | "可以領取"
  cancelled    | "has been cancelled"  | "已取消"
}

table News.stage(self) -> Stage {
  :ready     => :ready
  :cancelled => :cancelled
}

data StageNotice { email: Text, number: Int, news: News }

StageNotice is Json { is_saved = true }

data StageNotices {}

StageNotices is jobs.Queue {
  name = "order-notices"
  Value = StageNotice
}

// The mail is queued in the same change as the order, so a crash can't lose it.
pub fn queue(edit tx: Tx, opened: Opened, news: News) {
  email = tx.members.get(opened.owner)?.name else return
  StageNotices {}.add(edit tx, opened.owner, StageNotice { email, number: opened.number, news })
}

// Runs until the server stops.
pub fn send_queued() {
  StageNotices {}.run_calls(database, :one_peer, job => attempt(job.value), options: patiently)
}

// A mail may be read after the order has moved on, so it leaves the details to the order's page.
fn attempt(notice: StageNotice) {
  StageNotice { email, number, news } = notice

  // It may have waited for days, and mails don't go out in order. This is its only check.
  if not database.state().is_at_stage(number, news.stage()) { return }
  subject: Text = "Order {number} {news.english} 訂單 {number} {news.chinese}"
  resident_mail.send(Letter { order_number: number, email, subject, text: subject })
}
