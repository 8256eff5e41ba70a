// The part for one fitting in a resident's flat, and how it was worked out.
import ../../../share/catalogue { Item }
import ../../../src/homes { Offer }
import ../frame { Shell }
import ../item_card { ItemCard }
import ../words { fitting_title, say }

view OfferScreen(fitting_id: Text) at "/find/{fitting_id}" in Shell {
  live offer = await Server.homes.offer(fitting_id)
  live title = fitting_title(@offer.fitting.room, @offer.fitting.name)

  <title>{@title}</title>
  <header>
    <h1>{@title}</h1>
    <a class="button ghost" href="/?room={@offer.fitting.room.name}">{say(:back_to_flat)}</a>
  </header>
  if @offer.item is some(item) {
    <div class="columns">
      <section class="wide">
        <h2>{say(:part_that_fits)}</h2>
        <ItemCard item={item}/>
        <p class="reason">{reason(@offer, item)}</p>
        <p class="muted">{say(:looks_different)}</p>
      </section>
    </div>
  } else {
    <p class="empty">{say(:renovated_away)}</p>
  }
}

fn reason(offer: Offer, item: Item) -> Text {
  match (offer.source, item.hand) {
    (:exception, _) => say(:because_exception)
    (:as_drawn, _) => say(:because_layout)
    (:mirrored, :left) => say(:because_mirrored_left)
    (:mirrored, :right) => say(:because_mirrored_right)
    (:mirrored, :either) => say(:because_mirrored_same)
  }
}
