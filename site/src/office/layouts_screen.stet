// The list of layouts.
import icons { Icon }
import router
import ../../../src/account
import ../../../src/layouts { ListedLayout }
import ../controls { Field, FormButtons, FormDialog }
import ../frame { Shell }

view LayoutsScreen() at "/layouts" in Shell {
  live me = await Server.account.me()
  live listed = await Server.layouts.list()
  var is_adding = false

  <title>"Layouts"</title>
  <header>
    <hgroup><h1>"Layouts"</h1><p>"Which part each fitting takes, in each type of flat."</p></hgroup>
    if @me.is_manager {
      <button class="primary" on.click={@is_adding = true}>"Add a layout"</button>
    }
  </header>
  if @listed.is_empty() { <p class="empty">"There are no layouts yet."</p> }
  <div class="tiles">
    for layout in @listed {
      <a class="tile" href="/layouts/{layout.id}" aria-label={layout.name}>
        <Icon name={icons.layout_dashboard}/>
        <div>
          <strong>{layout.name}</strong>
          <small>{layout.fitting_count.with_noun("fitting", "fittings")}</small>
        </div>
      </a>
    }
  </div>
  if @is_adding {
    <NewLayoutForm others={@listed} on.close={@is_adding = false}/>
  }
}

view NewLayoutForm(others: [ListedLayout], on.close) {
  <FormDialog title="Add a layout" on.close={on.close()}>
    <form
      on.submit={
        id = await Server.layouts.add(form)
        router.push("/layouts/{id}")
      }
    >
      <Field label="Name" name="name" required autocomplete="off"/>
      <label>
        "Start with"
        <select name="copied">
          <option value="">"No parts"</option>
          for other in others {
            <option value={other.id}>"The parts of {other.name}"</option>
          }
        </select>
      </label>
      <FormButtons submit="Add" on.cancel={on.close()}/>
    </form>
  </FormDialog>
}
