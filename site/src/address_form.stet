// Picks a flat by its block, floor and name.
import ../../share/building { Flat, Outline }
import ./words { floor_name, named, say }

pub view AddressForm(blocks: [(Text, Outline)], submit: Str, on.choose: Flat) {
  var picked_id = ""
  live block = blocks.first_where(it => it.0 == @picked_id) else blocks.first()

  (_, outline) = @block else return

  <form class="address-form" on.submit={await on.choose(form)}>
    <label>
      {say(:block)}
      <select name="block_id" on.change={@picked_id = value}>
        for (id, other) in blocks key id { <option value={id}>{named(other.name)}</option> }
      </select>
    </label>
    <div>
      <label>
        {say(:floor)}
        <select name="floor" required>
          <option value="">"–"</option>
          for floor in outline.floors() { <option value="{floor}">{floor_name(floor)}</option> }
        </select>
      </label>
    </div>
    <div>
      <label>
        {say(:flat)}
        <select name="name" required>
          <option value="">"–"</option>
          for name in outline.flats { <option value={name}>{name}</option> }
        </select>
      </label>
    </div>
    <button class="primary">{submit}</button>
  </form>
}
