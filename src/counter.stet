// What clerks do with orders.
import calls { Seen }
import extra/data_table { Query, ServerPage }
import server/backend { Staff, Tx }
import ../share/catalogue { Note, Title }
import ../share/counter_tabs { Queue }
import ../share/order_status { Quantity, Stage }
import ./access { Caller }
import ./corrections
import ./counter_search { finds_order }
import ./order_book
import ./order_mail
import ./orders { Quote, ShownOrder, Ticket }
import ./state { State, walk_in }

pub data Counts { to_fill: Int, ready: Int, corrected: Int, to_put_back: Int }

// Open orders come oldest first, and `everything` comes newest first.
fn numbers_in(db: State, caller: Caller, queue: Queue) -> List<Int> {
  match queue {
    :to_fill => db.at_stage(:placed)
    :ready => db.at_stage(:ready)
    :corrected => (db.at_stage(:placed) + db.at_stage(:ready)).sorted().filter(number => {
      corrections.find(db, access.order(db, caller, number).order)?.is_declined == false
    })
    :everything => db.orders.all().reversed().keys()
  }
}

export query counts(staff: Staff, db: State) -> Counts {
  caller = access.office(staff)
  Counts {
    to_fill: numbers_in(db, caller, :to_fill).size,
    ready: numbers_in(db, caller, :ready).size,
    corrected: numbers_in(db, caller, :corrected).size,
    to_put_back: db.leftovers.size(),
  }
}

// A screen can't skip a query that it awaits, so it also asks from a tab that has no queue.
export query list(staff: Staff, db: State, open: Queue?, query: Query) -> ServerPage<ShownOrder> {
  queue = open else return ServerPage { rows: [], total: 0, query }
  caller = access.office(staff)
  counter_search.page(
    db,
    query,
    numbers_in(db, caller, queue),
    (search, number) => finds_order(search, access.order(db, caller, number)),
    number => orders.shown(db, caller, number),
  )
}

// Takes an order for any flat, from someone who needs no account.
export mutation place(
  _: Staff,
  edit db: State,
  edit tx: Tx,
  seen: Seen<Quote>,
  customer: Title,
  quantity: Quantity,
) -> Int {
  order_book.place(edit db, tx, walk_in, customer, seen, quantity)
}

export mutation set_aside(_: Staff, edit db: State, edit tx: Tx, seen: Seen<Ticket>) {
  opened = orders.as_seen(db, access.author(tx), seen)
  order_book.set_aside(edit db, tx, opened)
  order_mail.queue(edit tx, opened, :ready)
}

export mutation hand_over(_: Staff, edit db: State, edit tx: Tx, seen: Seen<Ticket>) {
  opened = orders.as_seen(db, access.author(tx), seen)
  order_book.hand_over(edit db, tx, opened)
}

// The resident is shown the reason.
export mutation cancel(_: Staff, edit db: State, edit tx: Tx, seen: Seen<Ticket>, reason: Note) {
  opened = orders.as_seen(db, access.author(tx), seen)
  order_book.cancel(edit db, tx, opened, reason)
  order_mail.queue(edit tx, opened, :cancelled)
}
