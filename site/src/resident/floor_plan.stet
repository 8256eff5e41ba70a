// A sketch of a flat, from which a resident picks a room. It's flipped for a mirrored flat.
import icons { Icon }
import ../../../share/catalogue { Room }
import ../words { room_name, say }

const window_side: List<Room> = [:living_room, :main_bedroom, :second_bedroom, :third_bedroom]
const door_side: List<Room> = [:entrance, :kitchen, :bathroom, :balcony]

table icon_for(room: Room) -> icons.Drawing {
  :entrance                         => icons.door_open
  :living_room                      => icons.sofa
  :kitchen                          => icons.cooking_pot
  :bathroom                         => icons.bath
  :main_bedroom                     => icons.bed_double
  :second_bedroom or :third_bedroom => icons.bed_single
  :balcony                          => icons.shirt
}

pub view FloorPlan(rooms: [Room], chosen: Room, is_mirrored: Bool, on.choose: Room) {
  <figure class="plan-figure">
    <div class="plan" class.mirrored={is_mirrored} role="group" aria-label={say(:choose_room)}>
      for i, side in [window_side, door_side] key i {
        if not side.any(room => rooms.has(room)) { continue }
        <div>
          for room in side if rooms.has(room) {
            <button
              class="plain room-{room.name}"
              aria-pressed={room == chosen}
              on.click={on.choose(room)}
            >
              <Icon name={icon_for(room)}/>
              {room_name(room)}
            </button>
          }
        </div>
      }
    </div>
    <figcaption class="muted">
      if is_mirrored { "{say(:flat_is_mirrored)} " }
      {say(:only_a_sketch)}
    </figcaption>
  </figure>
}
