import server/scenarios { TestClient, anonymous, checkpoint }
import ./account { mailed_code, signed_in }
import ./main { play }
import ./people { id_of, invited }
import ./reset
import ./roles { Role }

// Returns the code in their link.
fn invite(sender: TestClient, name: Str, role: Role) -> Text {
  since = checkpoint()
  sender.send(Server.people.invite(name, "{name}@example.com", role))
  mailed_code(name, since)
}

// Returns whether the link works.
fn accept(code: Str) -> Bool {
  anonymous().send(Server.reset.set_password(code, "a-password")) catch e {
    expect e.message == "This link has been used or has expired."
    return false
  }

  true
}

fn names_in_people(staff: TestClient) -> List<Text> {
  staff.send(Server.people.list()).map(person => person.name).sorted()
}

type Removal = disabled | made_clerk | made_resident

fn remove(by: TestClient, id: Str, removal: Removal) {
  match removal {
    :disabled => by.send(Server.people.set_disabled(id, true))
    :made_clerk => by.send(Server.people.set_role(id, :clerk))
    :made_resident => by.send(Server.people.set_role(id, :resident))
  }
}

fn restore(by: TestClient, id: Str) {
  by.send(Server.people.set_disabled(id, false))
  by.send(Server.people.set_role(id, :manager))
}

test "a removed manager's invitations to the office are withdrawn for good" with scenarios {
  play(() => {
    (first, (second, second_id)) = (signed_in("admin"), invited("mo", :manager))
    links = [invite(second, "ann", :manager), invite(second, "bo", :clerk)]
    third_link = invite(first, "cy", :clerk)
    remove(first, second_id, each(Removal.all))
    if each(false, true) { restore(first, second_id) }
    expect links.map(link => accept(link)) == [false, false]
    expect names_in_people(first) == ["Estate manager", "cy", "mo"]
    expect accept(third_link)
  })
}

test "so is an invitation that they raised" with scenarios {
  play(() => {
    (first, (second, second_id)) = (signed_in("admin"), invited("mo", :manager))
    link = invite(first, "ann", :resident)
    second.send(Server.people.set_role(id_of(second, "ann"), :manager))
    remove(first, second_id, :disabled)
    expect not accept(link)
  })
}
