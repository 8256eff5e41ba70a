// Tells a resident when a change to the records gives their order a correction.
// resident_mail.stet compares this with the mail about an order's stage.
import json { Json }
import server/backend { Tx }
import server/jobs
import server/saved_state
import ../share/building { Flat }
import ../share/catalogue { Fit }
import ./access { Opened }
import ./corrections
import ./matching
import ./orders
import ./resident_mail { Letter, patiently }
import ./state { database, State, walk_in }

// All that a mail says. `offered` is none if the records give no part.
data CorrectionNotice { number: Int, resident_id: Text, ordered: Fit, offered: Fit? }

CorrectionNotice is Json { is_saved = true }

data CorrectionNotices {}

CorrectionNotices is jobs.Queue {
  name = "correction-notices"
  Value = CorrectionNotice
}

// Returns what the order's resident has yet to decide about, as its page would show it to them.
fn notice_for(db: State, number: Int) -> CorrectionNotice? {
  // A notice is true, and is for the order's own resident, who still lives in the flat.
  claim if result is some(notice) {
    db.orders.row(number) is some(row)
      and state.saved_order(row) is some(saved)
      and (notice.number, notice.resident_id) == (number, row.owner)
      and row.owner != walk_in
      and lives_in(db, row.owner, saved.request.address.flat)
      and saved.stage is :placed | :ready
      and notice.ordered == saved.item.fit()
      and notice.offered
        == matching.fitted_item(db, saved.request.address.flat, saved.request.fitting_id)?.fit()
      and notice.offered != notice.ordered
  }

  // Such a resident has one exactly when their order has a correction that they haven't declined.
  claim if db.orders.row(number) is some(row)
      and state.saved_order(row) is some(saved)
      and row.owner != walk_in
      and lives_in(db, row.owner, saved.request.address.flat) {
    (result is not none) == (corrections.find(db, saved)?.is_declined == false)
  }

  stored = try db.orders.get(number)
  if stored.owner == walk_in { return none }
  resident = access.addressee(stored)
  order = access.open(resident, stored) else panic("its owner can open any row")
  ticket = orders.ticket(db, resident, Opened { number, owner: stored.owner, order })
  correction = try ticket.correction
  if correction.is_declined { return none }
  CorrectionNotice {
    number,
    resident_id: resident.id,
    ordered: ticket.item.fit(),
    offered: correction.item?.fit(),
  }
}

spec fn lives_in(db: State, resident_id: Text, flat: Flat) -> Bool {
  db.homes.row(resident_id) is some(row)
    and row.owner == resident_id
    and state.saved_home(row) is some(home)
    and (home.flat, home.standing) == (flat, :confirmed)
}

// This is part of every change, so no kind of correction can be missed, a crash can't lose its
// mail, and a change that's refused has none.
pub fn queue(before: State, after: State, edit tx: Tx) {
  // The rules that run next see the same change.
  claim (tx.user_id, tx.role, tx.now) == (old tx.user_id, old tx.role, old tx.now)

  if has_same_records(before, after) { return }
  for number in after.at_stage(:placed) + after.at_stage(:ready) {
    notice = notice_for(after, number) else continue
    if notice_for(before, number) == notice { continue }

    // An earlier mail that's held up could come true again, and would then be sent as well.
    owner: Text = "{number}"
    CorrectionNotices {}.remove_for(edit tx, owner)
    CorrectionNotices {}.add(edit tx, owner, notice)
  }
}

// Most changes can't give any flat another number or size, and needn't look through the orders.
fn has_same_records(before: State, after: State) -> Bool {
  claim every flat: Flat {
    every id: Text {
      if result and state.is_one_change(before, after) {
        matching.fitted_item(before, flat, id)?.fit()
          == matching.fitted_item(after, flat, id)?.fit()
      }
    }
  } by {
    if result and state.is_one_change(before, after) {
      matching.same_rows_give_same_fit(before, after, flat, id)
    }
  }

  after.exceptions.all_changes(before.exceptions, (_, _, _) => false)
    and after.planned.all_changes(before.planned, (_, _, _) => false)
    and after.blocks.all_changes(before.blocks, (_, _, _) => false)
    and after.parts.all_changes(before.parts, (_, was, now) => {
      was?.numbers == now?.numbers and was?.listing.size == now?.listing.size
    })
}

// Runs until the server stops.
pub fn send_queued() {
  CorrectionNotices {}.run_calls(
    database,
    :one_peer,
    job => attempt(job.value, job.idempotency_key),
    options: patiently,
  )
}

fn is_still_undecided(notice: CorrectionNotice) -> Bool {
  notice_for(database.state(), notice.number) == notice
}

fn attempt(notice: CorrectionNotice, key: Str) {
  // A mail changes nothing.
  claim never uses saved_state.Database.change

  if not is_still_undecided(notice) { return }
  email = database.members().get(notice.resident_id)?.name else return
  number = notice.number
  subject: Text = "Order {number} needs checking 訂單 {number} 需要確認"
  text: Text = "{in_english(notice)}\n\n{in_chinese(notice)}"
  letter = Letter { order_number: number, email, subject, text }
  resident_mail.send_if(letter, key, () => is_still_undecided(notice))
}

fn in_english(notice: CorrectionNotice) -> Text {
  no_size = "no size given"
  offered = notice.offered.map(fit => described(fit, no_size)) else "no part for this fitting"
  """
    Our records for your flat have changed.
    You ordered: {described(notice.ordered, no_size)}
    Our records now give: {offered}
    Your order hasn't been changed. Please check it at the link below.
    """
}

fn in_chinese(notice: CorrectionNotice) -> Text {
  no_size = "未註明尺寸"
  offered = notice.offered.map(fit => described(fit, no_size)) else "此配件沒有相應的零件"
  """
    你單位的紀錄已更改。
    你訂購的零件：{described(notice.ordered, no_size)}
    按最新紀錄：{offered}
    訂單並未更改。請按以下連結核對。
    """
}

fn described(fit: Fit, no_size: Str) -> Text {
  "{fit.number}, {if fit.size.is_blank() { no_size } else { fit.size }}"
}
