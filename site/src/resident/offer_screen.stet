// The part for one fitting in a resident's flat, and how it was worked out.
import calls
import router
import ../../../share/catalogue { Item }
import ../../../src/homes { Offer }
import ../../../src/orders { Quote }
import ../frame { Shell }
import ../item_card { ItemCard }
import ../order_views { QuantityField }
import ../words { fitting_title, say }

view OfferScreen(fitting_id: Text) at "/find/{fitting_id}" in Shell {
  live offer = await Server.homes.offer(fitting_id)
  live title = fitting_title(@offer.fitting.room, @offer.fitting.name)

  <title>{@title}</title>
  <header>
    <h1>{@title}</h1>
    <a class="button" href="/?room={@offer.fitting.room.name}">{say(:back_to_flat)}</a>
  </header>
  if @offer.item is some(item) {
    <div class="columns">
      <section>
        <h2>{say(:part_that_fits)}</h2>
        <ItemCard item={item}/>
        <p class="reason">{reason(@offer, item)}</p>
        <p class="muted">{say(:looks_different)}</p>
      </section>
      <section>
        <h2>{say(:order_it)}</h2>
        <EarlierOrders offer={@offer}/>
        <OrderForm offer={@offer} item={item}/>
      </section>
    </div>
  } else {
    <p class="empty">{say(:renovated_away)}</p>
  }
}

view EarlierOrders(offer: Offer) {
  live mine = Server.orders.mine()

  loaded = @mine else return

  for order in loaded key order.ticket.number {
    number = order.ticket.number
    is_same_fitting = order.address.flat == offer.flat and order.fitting_id == offer.fitting.id
    if is_same_fitting and order.ticket.stage.is_open() {
      <p class="alert"><a href="/orders/{number}">{say(:already_ordered("{number}"))}</a></p>
    }
  }
}

view OrderForm(offer: Offer, item: Item) {
  live decision = calls.deciding_on(Quote { flat: offer.flat, fitting_id: offer.fitting.id, item })

  <form
    on.submit={
      number = await Server.orders.place(@decision.seen, form)
      router.push("/orders/{number}")
    }
  >
    if offer.is_in_stock {
      <p class="status success">{say(:in_stock)}</p>
    } else {
      <p class="status warning">{say(:out_of_stock)}</p>
    }
    <QuantityField item={item}/>
    <button class="primary">{say(:place_order)}</button>
    <small class="muted">{say(:pay_at_counter)}</small>
  </form>
}

fn reason(offer: Offer, item: Item) -> Text {
  match (offer.source, item.hand) {
    (:exception, _) => say(:because_exception)
    (:as_drawn, _) => say(:because_layout)
    (:mirrored, :left) => say(:because_mirrored_left)
    (:mirrored, :right) => say(:because_mirrored_right)
    (:mirrored, :either) => say(:because_mirrored_same)
  }
}
