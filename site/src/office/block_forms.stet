// The forms for a block, and for a run of its floors.
import editing { Draft }
import router
import widgets/combobox { MultiSelect, Option }
import ../../../share/building { FlatName, Floor, Outline, Run }
import ../../../src/blocks { ListedBlock, ListedRun }
import ../../../src/layouts { ListedLayout }
import ../controls { Field, FormButtons, FormDialog, NameFields }

pub view NewBlockForm(on.close) {
  var draft = Draft<Outline>.blank()

  <FormDialog title="Add a block" on.close={on.close()}>
    <form
      edits={edit @draft}
      key={1}
      on.submit={
        id = await Server.blocks.add(form)
        router.push("/blocks/{id}")
      }
    >
      <OutlineFields outline={edit @draft}/>
      <FormButtons submit="Add" on.cancel={on.close()}/>
    </form>
  </FormDialog>
}

pub view BlockEditor(block: ListedBlock, on.close) {
  var draft = Draft.of(block.outline)

  <FormDialog title="Edit this block" on.close={on.close()}>
    <form
      edits={edit @draft}
      key={block.id}
      on.submit={
        await Server.blocks.update(block.id, form)
        on.close()
      }
    >
      <OutlineFields outline={edit @draft}/>
      <FormButtons submit="Save" on.cancel={on.close()}/>
    </form>
  </FormDialog>
}

view OutlineFields(edit outline: Draft<Outline>) {
  <NameFields name={edit @outline.name}/>
  <div class="fields">
    <Field label="Lowest floor" value={edit @outline.lowest} inputmode="numeric" required/>
    <Field label="Highest floor" value={edit @outline.highest} inputmode="numeric" required/>
  </div>
  <Chips
    label="Floors with no flats"
    hint="Numbers that are skipped, and refuge floors, as in 4, 14, 24."
    texts={@outline.skipped.map(floor => floor.text())}
    on.change={
      @outline.skipped.clear()
      for text in value { editing.enter(edit @outline.skipped.add(), text) }
    }
  />
  <Chips
    label="Flats on each floor"
    hint="With commas between them, as in A, B, C, D."
    texts={@outline.flats.map(name => name.text())}
    on.change={
      @outline.flats.clear()
      for text in value { editing.enter(edit @outline.flats.add(), text.upper_ascii()) }
    }
  />
}

view Chips(label: Str, hint: Str, texts: [Text], on.change: List<Text>) {
  <div class="labelled">
    <span>{label}</span>
    <MultiSelect
      aria-label={label}
      allows_custom={true}
      options={[]}
      chosen={texts.map(text => Option { value: text, label: text })}
      on.change={on.change(value.map(option => option.value))}
    />
    <small class="muted">{hint}</small>
  </div>
}

pub view NewRunForm(block: ListedBlock, layouts: [ListedLayout], on.close) {
  var draft = Draft<Run>.blank()

  <FormDialog title="Add a run of floors" on.close={on.close()}>
    <form
      edits={edit @draft}
      key={block.id}
      on.submit={
        await Server.blocks.add_run(block.id, form)
        on.close()
      }
    >
      <RunFields run={edit @draft} outline={block.outline} layouts={layouts}/>
      <FormButtons submit="Add" on.cancel={on.close()}/>
    </form>
  </FormDialog>
}

pub view RunEditor(block: ListedBlock, listed: ListedRun, layouts: [ListedLayout], on.close) {
  var draft = Draft.of(listed.run)

  <FormDialog title="Edit a run of floors" on.close={on.close()}>
    <form
      edits={edit @draft}
      key={listed.id}
      on.submit={
        await Server.blocks.update_run(block.id, listed.id, form)
        on.close()
      }
    >
      <RunFields run={edit @draft} outline={block.outline} layouts={layouts}/>
      <FormButtons submit="Save" on.cancel={on.close()}/>
    </form>
  </FormDialog>
}

view RunFields(edit run: Draft<Run>, outline: Outline, layouts: [ListedLayout]) {
  <div class="fields">
    <Field label="From floor" value={edit @run.lowest} inputmode="numeric" required/>
    <Field label="To floor" value={edit @run.highest} inputmode="numeric" required/>
  </div>
  <label>
    "Layout"
    <select value={edit @run.layout_id} required>
      <option value="">"Choose a layout"</option>
      for layout in layouts { <option value={layout.id}>{layout.name}</option> }
    </select>
  </label>
  <FlatBoxes legend="Built as drawn" outline={outline} names={edit @run.as_drawn}/>
  <FlatBoxes legend="Mirror images" outline={outline} names={edit @run.mirrored}/>
}

view FlatBoxes(legend: Str, outline: Outline, edit names: Draft<List<Text>>) {
  <fieldset>
    <legend>{legend}</legend>
    <div class="row flat-boxes">
      for name in outline.flats {
        <label>
          <input type="checkbox" aria-label="{legend}: {name}" value={name} checked={edit @names}/>
          {name}
        </label>
      }
    </div>
  </fieldset>
}
