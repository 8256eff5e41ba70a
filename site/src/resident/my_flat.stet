// A resident picks a room, and then a fitting in it.
import ../../../share/catalogue { Room }
import ../../../src/homes { Offer, OwnHome }
import ../controls { HandBadge }
import ../drawings { Drawing }
import ../words { address_text, dollars, named, room_name, say }
import ./floor_plan { FloorPlan }

pub view MyFlat(home: OwnHome, edit room: Room) {
  live rooms = home.offers.map(offer => offer.fitting.room)
  live shown_room = if @rooms.has(@room) { some(@room) } else { @rooms.first() }

  <hgroup><h1>{address_text(home.address)}</h1><p>{say(:what_needs_replacing)}</p></hgroup>
  if @shown_room is some(chosen) {
    <div class="columns">
      <section>
        <h2>{say(:choose_room)}</h2>
        <FloorPlan
          rooms={@rooms}
          chosen={chosen}
          is_mirrored={home.is_mirrored}
          on.choose={@room = value}
        />
      </section>
      <section>
        <h2>{say(:choose_fitting(room_name(chosen)))}</h2>
        <div class="tiles offers">
          for offer in home.offers.filter(it => it.fitting.room == chosen) key offer.fitting.id {
            <OfferTile offer={offer}/>
          }
        </div>
      </section>
    </div>
  } else {
    <p class="empty">{say(:no_fittings)}</p>
  }
}

view OfferTile(offer: Offer) {
  live name = named(offer.fitting.name)

  if offer.item is some(item) {
    <a class="tile" href="/find/{offer.fitting.id}" aria-label={@name}>
      <Drawing kind={item.kind} hand={item.hand}/>
      <div>
        <strong>{@name}</strong>
        <small class="row">
          {item.listing.size}
          if item.hand != :either { <HandBadge hand={item.hand}/> }
        </small>
      </div>
      <span class="price">{dollars(item.listing.price)}</span>
    </a>
  } else {
    <div class="tile">
      <Drawing kind={offer.fitting.kind}/>
      <div><strong>{@name}</strong><small>{say(:renovated_away)}</small></div>
    </div>
  }
}
