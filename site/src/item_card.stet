// A part, with all that someone needs to check that it's the right one.
import ../../share/catalogue { Item }
import ./controls { HandBadge }
import ./drawings { Drawing }
import ./words { dollars, named, say }

pub view ItemCard(item: Item) {
  <div class="card item-card">
    <Drawing kind={item.kind} hand={item.hand}/>
    <div>
      <h3>{named(item.listing.name)}</h3>
      <dl class="facts">
        if not item.listing.size.is_blank() {
          <dt>{say(:size)}</dt>
          <dd>{item.listing.size}</dd>
        }
        <dt>{say(:hand)}</dt>
        <dd><HandBadge hand={item.hand}/></dd>
        <dt>{say(:part_number)}</dt>
        <dd><code>{item.number}</code></dd>
        <dt>{say(:price_each)}</dt>
        <dd>{dollars(item.listing.price)}</dd>
      </dl>
    </div>
  </div>
}
