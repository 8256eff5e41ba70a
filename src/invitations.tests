import tasks
import server/scenarios { TestClient, anonymous, checkpoint }
import ./account { mailed_code, signed_in }
import ./main { play }
import ./people { id_of, invited, names_in_people }
import ./reset
import ./roles { Role }

// Returns the code in their link.
fn invite(sender: TestClient, name: Str, role: Role) -> Text {
  since = checkpoint()
  sender.send(Server.people.invite(name, "{name}@example.com", role))
  mailed_code(name, since)
}

// Returns whether the link works.
fn accept(code: Str) -> Bool {
  anonymous().send(Server.reset.set_password(code, "a-password")) catch e {
    expect e.message == "This link has been used or has expired."
    return false
  }

  true
}

type Removal = disabled | made_clerk | made_resident

fn remove(by: TestClient, id: Str, removal: Removal) {
  match removal {
    :disabled => by.send(Server.people.set_disabled(id, true))
    :made_clerk => by.send(Server.people.set_role(id, :clerk))
    :made_resident => by.send(Server.people.set_role(id, :resident))
  }
}

fn restore(by: TestClient, id: Str) {
  by.send(Server.people.set_disabled(id, false))
  by.send(Server.people.set_role(id, :manager))
}

test "a removed manager's invitations to the office are withdrawn for good" with scenarios {
  play(() => {
    (first, (second, second_id)) = (signed_in("admin"), invited("mo", :manager))
    links = [invite(second, "ann", :manager), invite(second, "bo", :clerk)]
    third_link = invite(first, "cy", :clerk)
    remove(first, second_id, each(Removal.all))
    if each(false, true) { restore(first, second_id) }
    expect links.map(link => accept(link)) == [false, false]
    expect names_in_people(first) == ["Estate manager", "cy", "mo"]
    expect accept(third_link)
  })
}

test "so is an invitation that they raised" with scenarios {
  play(() => {
    (first, (second, second_id)) = (signed_in("admin"), invited("mo", :manager))
    link = invite(first, "ann", :resident)
    second.send(Server.people.set_role(id_of(second, "ann"), :manager))
    remove(first, second_id, :disabled)
    expect not accept(link)
  })
}

test "so is one for someone who is disabled, and might be enabled again" with scenarios {
  play(() => {
    (first, (second, second_id)) = (signed_in("admin"), invited("mo", :manager))
    _ = invite(second, "ann", :manager)
    second.send(Server.people.set_disabled(id_of(second, "ann"), true))
    remove(first, second_id, :disabled)
    expect names_in_people(first) == ["Estate manager", "mo"]
  })
}

// ## Any mix of invitations, roles and removals

type Manager = mo | ng | po
type Guest = ann | bo

type Action =
  | invite(Manager, Guest, Role)
  | give_role(Manager, Guest, Role)
  | accept(Guest)
  | remove(Manager, Removal)  // They're restored at once, so that they can go on acting.

type Actions = List<Action> where it.size <= 10

// `owed_to` has whoever sent the link, and whoever has raised its role since.
data Link { code: Text, role: Role, owed_to: List<Manager> }

fn compare(actions: [Action]) {
  play(() => {
    first = signed_in("admin")
    var managers = Manager.all.map(it => invited(it.name, :manager))
    var links = Map<Guest, Link>(), dead_codes = List<Text>(), joined = Set<Guest>()
    opening: List<Action> = [:invite(:mo, :ann, :clerk), :invite(:ng, :bo, :resident)]
    for action in opening + actions {
      match action {
        :invite(by, guest, role) if not joined.has(guest) => {
          if links.get(guest) is some(earlier) { dead_codes.push(earlier.code) }
          code = invite(managers[Int(by)].0, guest.name, role)
          links[guest] = Link { code, role, owed_to: [by] }
        }
        :give_role(by, guest, role) => if edit links.get(guest) is some(link) {
          managers[Int(by)].0.send(Server.people.set_role(id_of(first, guest.name), role))
          if role.rank() > link.role.rank() { link.owed_to.push(by) }
          link.role = role
        }
        :accept(guest) => if links.swap_remove(guest) is some(link) {
          expect accept(link.code)
          joined.add(guest)
        }
        :remove(manager, removal) => {
          remove(first, managers[Int(manager)].1, removal)
          restore(first, managers[Int(manager)].1)
          if removal == :disabled { managers[Int(manager)].0 = signed_in(manager.name) }
          for guest in links.keys() {
            link = copy links.get(guest) else continue
            if link.role == :resident or not link.owed_to.has(manager) { continue }
            dead_codes.push(link.code)
            _ = links.swap_remove(guest)
          }
        }
        else => {}
      }

      listed = names_in_people(first)
      for guest in Guest.all {
        expect listed.has(guest.name) == (links.has(guest) or joined.has(guest))
      }
    }

    for code in dead_codes { expect not accept(code) }
    for _, link in links { expect accept(link.code) }
  })
}

test "a link works unless it leads into the office, and is owed to a manager who was removed" (
  actions: Actions,
) with scenarios {
  set_time_limit(5m)
  compare(actions)
}

test "that holds when a second manager sends it again, raises it or lowers it" with scenarios {
  change: Action = each(
    :invite(:po, :ann, :clerk),
    :give_role(:po, :ann, :manager),
    :give_role(:po, :ann, :clerk),
    :give_role(:po, :ann, :resident),
    :give_role(:po, :bo, :clerk),
    :accept(:ann),
  )
  compare([change, :remove(each(Manager.all), :made_clerk)])
}

test "an invitation that's sent or raised as its manager is removed doesn't outlast them"
    with scenarios {
  play(() => {
    (first, (second, second_id)) = (signed_in("admin"), invited("mo", :manager))
    _ = invite(first, "bo", :resident)
    attempts = [
      first.new_call(
        each(Server.people.set_disabled(second_id, true), Server.people.set_role(second_id, :clerk))
      ),
      second.new_call(
        each(
          Server.people.invite("ann", "ann@example.com", :manager),
          Server.people.set_role(id_of(first, "bo"), :manager),
        )
      ),
    ]
    simulate(only: [], () => { _ = tasks.map_index(2, i => attempts[i].send()) })
    expect first.send(Server.people.list()).all(it => not it.is_invited or it.role == :resident)
  })
}
