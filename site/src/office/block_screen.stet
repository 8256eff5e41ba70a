// One block, and its runs of floors.
import calls
import router
import widgets/dialog
import ../../../src/account
import ../../../src/blocks { ListedBlock, ListedRun }
import ../../../src/flats
import ../../../src/layouts { ListedLayout }
import ../frame { Shell }
import ./block_forms { BlockEditor, NewRunForm, RunEditor }
import ./blocks_screen { MissingLayouts, size_of }
import ./tower { Tower, hue_of }

view BlockScreen(id: Text) at "/blocks/{id}" in Shell {
  live me = await Server.account.me()
  live block = await Server.blocks.one(id)
  live all_layouts = await Server.layouts.list()
  live renovated = await Server.flats.renovated(id)
  live name = @block.outline.name
  live decision = calls.deciding_on(@block)
  var is_editing = false

  action delete() {
    skip if running

    if await dialog.confirm("Delete {@name.english}?", accept: "Delete", is_destructive: true) {
      await Server.blocks.delete(id, @decision.seen)
      router.replace("/blocks")
    }
  }

  <title>{@name.english}</title>
  <header>
    <hgroup>
      <h1>{@name.english}</h1>
      <p>"{size_of(@block)} " <MissingLayouts block={@block}/></p>
    </hgroup>
    if @me.is_manager {
      <button on.click={@is_editing = true}>"Edit block"</button>
      <button class="ghost" on.click={delete()}>"Delete block"</button>
    }
  </header>
  <div class="columns">
    <section><Tower block={@block} renovated={@renovated} layouts={@all_layouts}/></section>
    <Runs block={@block} layouts={@all_layouts} may_change={@me.is_manager}/>
  </div>
  if @is_editing {
    <BlockEditor block={@block} on.close={@is_editing = false}/>
  }
}

view Runs(block: ListedBlock, layouts: [ListedLayout], may_change: Bool) {
  var is_adding = false

  <section class="runs">
    <header>
      <h2>"Runs of floors"</h2>
      if may_change {
        <button class="primary" on.click={@is_adding = true}>"Add a run"</button>
      }
    </header>
    if block.runs.is_empty() { <p class="empty">"No floors have a layout yet."</p> }
    <ul class="list">
      for listed in block.runs {
        <RunRow block={block} listed={listed} layouts={layouts} may_change={may_change}/>
      }
    </ul>
    if @is_adding {
      <NewRunForm block={block} layouts={layouts} on.close={@is_adding = false}/>
    }
  </section>
}

view RunRow(block: ListedBlock, listed: ListedRun, layouts: [ListedLayout], may_change: Bool) {
  live run = listed.run
  live layout = layouts.first_where(it => it.id == @run.layout_id)
  live title = "Floors {@run.lowest}–{@run.highest}: {@layout?.name else "?"}"
  live decision = calls.deciding_on(listed)
  var is_editing = false

  action remove() {
    skip if running

    detail = "Its flats will have no layout, so their residents won't be able to order from one."
    if await dialog.confirm("Remove this run?", detail, accept: "Remove", is_destructive: true) {
      await Server.blocks.remove_run(block.id, @decision.seen)
    }
  }

  <li>
    <i class="swatch" style.--hue={hue_of(layouts, @run.layout_id)}></i>
    <div>
      <strong>{@title}</strong>
      if not @run.as_drawn.is_empty() {
        <small>"As drawn: {@run.as_drawn.sorted().join(", ")}"</small>
      }
      if not @run.mirrored.is_empty() {
        <small>"Mirrored: {@run.mirrored.sorted().join(", ")}"</small>
      }
    </div>
    if may_change {
      <button class="small" aria-label="Edit {@title}" on.click={@is_editing = true}>"Edit"</button>
      <button class="small ghost" aria-label="Remove {@title}" on.click={remove()}>"Remove"</button>
    }
    if @is_editing {
      <RunEditor block={block} listed={listed} layouts={layouts} on.close={@is_editing = false}/>
    }
  </li>
}
