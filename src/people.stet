// What the office does to other people's accounts. Each of its staff can change those of a lower
// rank, and managers can also demote or disable each other. Nobody can change their own, so a
// manager is always left.
//
// Nothing here sets a password or an address, since whoever can do that can sign in as anyone, and
// read what's private to them. People choose their own passwords, by a link that's mailed to them.
import fields
import server/backend { After, Staff, Tx }
import server/members
import server/password_reset
import ./access
import ./account
import ./account { UserName }
import ./account_mail
import ./roles
import ./roles { Role }
import ./state { database, State }

// If the role went to whoever joined first, a stranger could take over a new server. If no admin
// can sign in, a new ADMIN_EMAIL adds another, who can then disable the old ones.
pub fn add_first_admin() {
  members.add_admin_from_env_with(
    "ADMIN_EMAIL",
    "ADMIN_PASSWORD",
    database,
    Role.manager.rank(),
    (draft, admin) => { draft.state.names.insert(admin.id, "Estate manager") },
  )
}

pub data Person {
  key id: Text,
  name: Text,
  email: Text,
  role: Role,
  is_invited: Bool,
  is_disabled: Bool,
  may_change: Bool,
}

pub Person is fields.Fields

export query list(staff: Staff) -> List<Person> {
  database.members().list().items.map(member => Person {
    id: member.id,
    name: account.name_of(database.state(), member.id),
    email: member.name,
    role: roles.with_rank(member.role),
    is_invited: member.invited,
    is_disabled: member.disabled,
    may_change: member.role < staff.role
      or (member.role == staff.role
        and staff.role >= Role.manager.rank()
        and member.id != staff.id),
  })
}

// Adds a member, and mails them a link. Until they've used it, inviting them again sends a new one.
// Checking the mail settings needs a port, which a transaction can't use. So this returns `After`,
// and Invitation's `save` is the transaction.
export mutation invite(_: Staff, name: UserName, email: Text, role: Role) -> After<Invitation, ()> {
  account_mail.check_can_send()
  After(Invitation { name, email, role })
}

data Invitation { name: UserName, email: Text, role: Role }

Invitation is backend.Change {
  fn save(self, staff: Staff, edit db: State, edit tx: Tx) {
    if @role is not :resident { access.check_manager(tx) }
    member = password_reset.invite(edit tx, @email, members.as_staff(staff), database)
    members.set_role(edit tx, member.id, @role.rank(), members.as_staff(staff), database)
    db.names.put(member.id, @name)
    db.inviters.put(member.id, Set.of([tx.user_id]))
  }
}

// Removes someone who hasn't accepted, which ends their link and frees their address.
export mutation withdraw(staff: Staff, edit db: State, edit tx: Tx, id: Text) {
  withdraw_invitation(staff, edit db, edit tx, id)
}

fn withdraw_invitation(staff: Staff, edit db: State, edit tx: Tx, id: Str) {
  members.withdraw_invitation(edit tx, id, members.as_staff(staff), database)
  db.names.remove(id)
  db.inviters.remove(id)
}

export mutation set_role(staff: Staff, edit db: State, edit tx: Tx, id: Text, role: Role) {
  access.check_manager(tx)
  member = tx.members.get(id)
  members.set_role(edit tx, id, role.rank(), members.as_staff(staff), database)
  was = member else return
  if role.rank() < was.role { withdraw_invitations_of(staff, edit db, edit tx, was) }
  if role.rank() > was.role and was.invited {
    _ = db.inviters.update(id, inviters => { inviters.add(tx.user_id) })
  }
}

// For someone who has left. They're signed out and can't sign in, and their rows stay.
export mutation set_disabled(
  staff: Staff,
  edit db: State,
  edit tx: Tx,
  id: Text,
  is_disabled: Bool,
) {
  if is_disabled {
    members.disable(edit tx, id, members.as_staff(staff), database)
    if tx.members.get(id) is some(member) {
      withdraw_invitations_of(staff, edit db, edit tx, member)
    }
  } else {
    members.enable(edit tx, id, members.as_staff(staff), database)
  }
}

// Nobody joins the office on the word of a manager who has been disabled or demoted. If an
// invitation's sender isn't known, it may have been theirs.
fn withdraw_invitations_of(staff: Staff, edit db: State, edit tx: Tx, leaver: members.Member) {
  if not roles.is_manager(leaver.role) or leaver.invited { return }
  pending = tx.members.list().items.filter(it => it.invited and roles.is_staff(it.role))
  for member in pending {
    may_be_theirs = db.inviters.get(member.id)?.has(leaver.id) else true
    if may_be_theirs { withdraw_invitation(staff, edit db, edit tx, member.id) }
  }
}
