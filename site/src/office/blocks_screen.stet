// The list of blocks.
import icons { Icon }
import router
import ../../../src/account
import ../../../src/blocks { ListedBlock }
import ../../../src/sample
import ../address_form { AddressForm }
import ../frame { Shell }
import ./block_forms { NewBlockForm }
import ./links { flat_link }

view BlocksScreen() at "/blocks" in Shell {
  live me = await Server.account.me()
  live listed = await Server.blocks.list()
  var is_adding = false

  <title>"Flats"</title>
  <header>
    <hgroup><h1>"Flats"</h1><p>"Every block, and the layout of each flat in it."</p></hgroup>
    if @me.is_manager {
      <button on.click={@is_adding = true}>"Add a block"</button>
    }
  </header>
  if @listed.is_empty() {
    <NoBlocks is_manager={@me.is_manager}/>
  } else {
    <section>
      <h2>"Find a flat, to take an order or record an exception"</h2>
      <AddressForm
        blocks={@listed.map(it => (it.id, it.outline))}
        submit="Look up"
        on.choose={router.push(flat_link(value))}
      />
    </section>
    <section>
      <h2>"Blocks"</h2>
      <div class="tiles">
        for block in @listed { <BlockTile block={block}/> }
      </div>
    </section>
  }
  if @is_adding { <NewBlockForm on.close={@is_adding = false}/> }
}

view NoBlocks(is_manager: Bool) {
  live may_load = Server.sample.may_load()

  <div class="empty">
    <h2>"There are no blocks yet"</h2>
    <p>"A manager sets up the estate in this order: parts, fittings, layouts and then blocks."</p>
    if is_manager and @may_load == true {
      <button class="primary" on.click={await Server.sample.load()}>"Load a sample estate"</button>
    }
  </div>
}

view BlockTile(block: ListedBlock) {
  live name = block.outline.name

  <a class="tile" href="/blocks/{block.id}" aria-label={@name.english}>
    <Icon name={icons.building}/>
    <div>
      <strong>{@name.english}</strong>
      <small>{size_of(block)}</small>
      <MissingLayouts block={block}/>
    </div>
  </a>
}

pub fn size_of(block: ListedBlock) -> Text {
  floors = block.outline.floors().size
  flats = floors * block.outline.flats.size
  "{flats.with_noun("flat", "flats")} on {floors.with_noun("floor", "floors")}"
}

pub view MissingLayouts(block: ListedBlock) {
  live missing = block.outline.floors().sum(floor => {
    block.outline.flats.count(name => not block.runs.any(it => it.run.covers(floor, name)))
  })

  if @missing > 0 {
    <span class="badge warning">"{@missing.with_noun("flat has", "flats have")} no layout"</span>
  }
}
