// Where a scene starts, and what happens to its server and its clock.
import server/scenarios { TestClient, checkpoint, kill, start, wait }
import ../../share/order_status { Quantity }
import ../account { signed_in }
import ../main { play }
import ../people { invited }
import ../sample
import ./estate { hoi_king }
import ./moving { living_at }
import ./ordering { collect, order_for }

// Runs a scene on a server that has the sample estate.
pub fn in_estate(scene: fn()) {
  play(() => {
    signed_in("admin").send(Server.sample.load())
    scene()
  })
}

// Ann, of Flat B, 12/F, has collected order 1001 from Kit, who is a clerk. The scene gets them
// both.
pub fn after_collecting(fitting_id: Str, quantity: Quantity, scene: fn(TestClient, TestClient)) {
  in_estate(() => {
    (ann, (kit, _)) = (living_at("ann", hoi_king(12, "B")), invited("kit", :clerk))
    collect(kit, order_for(ann, fitting_id, quantity))
    scene(ann, kit)
  })
}

// Kills the server, and starts it again on what it has saved.
pub fn restart() {
  kill()
  start([])
}

// Waits until the server's clock says this.
pub fn wait_until(time: Moment) {
  wait(time - Moment.epoch() - Duration.from_ms(checkpoint().at))
}
