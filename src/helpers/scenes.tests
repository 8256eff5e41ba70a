// Where a scene starts, and what happens to its server and its clock.
import server/scenarios { TestClient, checkpoint, kill, start, wait }
import ../../share/order_status { Quantity }
import ../account { signed_in }
import ../main { play }
import ../people { invited }
import ../sample
import ./estate { anns_flat }
import ./moving { living_at }
import ./ordering { collect, order_for }

// Runs a scene on a server that has the sample estate.
pub fn in_estate(scene: fn()) {
  play(() => {
    signed_in("admin").send(Server.sample.load())
    scene()
  })
}

// Ann lives in `anns_flat`, and has placed order 1001. The scene gets her, and Kit, who is a clerk.
pub fn after_ordering(fitting_id: Str, quantity: Quantity, scene: fn(TestClient, TestClient)) {
  in_estate(() => {
    (ann, (kit, _)) = (living_at("ann", anns_flat), invited("kit", :clerk))
    _ = order_for(ann, fitting_id, quantity)
    scene(ann, kit)
  })
}

// The same, once she has collected it from Kit.
pub fn after_collecting(fitting_id: Str, quantity: Quantity, scene: fn(TestClient, TestClient)) {
  after_ordering(fitting_id, quantity, (ann, kit) => {
    collect(kit, 1001)
    scene(ann, kit)
  })
}

// Kills the server, and starts it again on what it has saved.
pub fn restart() {
  kill()
  start([])
}

// Waits until the server's clock says this.
pub fn wait_until(time: Moment) {
  wait(time - Moment.epoch() - Duration.from_ms(checkpoint().at))
}
