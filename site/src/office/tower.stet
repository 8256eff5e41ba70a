// A block seen from the street. Each flat has its layout's colour, and links to its record.
import ../../../share/building { Flat }
import ../../../src/blocks { ListedBlock }
import ../../../src/layouts { ListedLayout }
import ../words { floor_name }
import ./links { flat_link }

// Each layout's hue is far from those of the few before it.
pub fn hue_of(layouts: [ListedLayout], id: Str) -> Int {
  (165 + 100 * (layouts.find_where(it => it.id == id) else 0)) % 360
}

pub view Tower(block: ListedBlock, layouts: [ListedLayout], renovated: Set<Flat>) {
  <p class="legend row">
    <span><i class="swatch"></i>"As drawn"</span>
    <span><i class="swatch mirrored"></i>"Mirrored"</span>
    <span><i class="swatch renovated"></i>"Has an exception"</span>
  </p>
  <div class="tower">
    for floor in block.outline.floors().reversed() {
      <div class="storey">
        <span>{floor_name(floor)}</span>
        for name in block.outline.flats {
          flat = Flat { block_id: block.id, floor, name }
          <Cell block={block} flat={flat} layouts={layouts} is_renovated={renovated.has(flat)}/>
        }
      </div>
    }
  </div>
}

view Cell(block: ListedBlock, flat: Flat, layouts: [ListedLayout], is_renovated: Bool) {
  live run = block.runs.first_where(it => it.run.covers(flat.floor, flat.name))?.run
  live layout = layouts.first_where(it => it.id == @run?.layout_id)
  live is_mirrored = @run?.mirrored.has(flat.name) == true

  <a
    href={flat_link(flat)}
    aria-label="{floor_name(flat.floor)} {flat.name}"
    title="{@layout?.name else "No layout"}{if @is_mirrored { ", mirrored" } else { "" }}"
    class="swatch"
    class.mirrored={@is_mirrored}
    class.renovated={is_renovated}
    class.unplanned={@run is none}
    style.--hue={hue_of(layouts, @layout?.id else "")}
  >
    {flat.name}
  </a>
}
