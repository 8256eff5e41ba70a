// What the server saves, and the rules that it follows. Rows are held in memory, and each change is
// synced to a log on disk before the reply is sent.
import server/members
import server/saved_state
import server/store
import ../share/catalogue { Count, Fitting, Part }
import ./roles { Role }

// A form shows the message that follows each `where`.
pub type UserName = Text
  where not it.is_blank() and it.char_count() <= 100, "Enter a name of up to 100 characters."

pub data PartIndexes { number: store.Index<Text> }

pub PartIndexes is store.Indexes<Text, Part> {
  fn add_keys(edit self, _id: Text, part: Part) {
    match part.numbers {
      :single(number) => @number.add_unique(number)
      :pair(pair) => {
        @number.add_unique(pair.left)
        @number.add_unique(pair.right)
      }
    }
  }
}

pub type State {
  // By user id. Show these to others, and not email addresses.
  pub names: store.Table<Text, UserName> = store.Table(),
  pub parts: store.Table<Text, Part, store.InMemory, PartIndexes> = store.Table(),  // by id
  pub stock: store.Table<Text, Count> = store.Table(),  // by part number
  pub fittings: store.Table<Text, Fitting> = store.Table(),  // by id
}

pub State is store.Tables

pub fn State.on_shelf(self, number: Str) -> Count { @stock.get(number) else 0 }

pub const database = saved_state.Database<State>.new()

// Users sign in with an email address that they've shown is theirs. Their session is in a cookie.
pub const store_options: saved_state.Options = saved_state.Options {
  members: members.Options {
    token_transport: :cookie,
    names: :confirmed_emails,
    // So that a manager who leaves can be removed by another.
    top_role: Role.manager.rank(),
  },
}

pub State is saved_state.Stored {
  keeps_members = true
  keeps_jobs = true
  staff_role = Role.clerk.rank()  // The lowest rank for an export that takes `Staff`.

  // This runs after every change, whichever mutation, job or sign-up made it. If a rule is broken,
  // nothing is saved, and each `proved require` shows that no mutation breaks that one.
  fn rules(before: State, after: State, edit tx: saved_state.Tx) {
    // A new table won't compile until it's listed here.
    State { names, parts, stock, fittings } = after
    is_staff = roles.is_staff(tx.role)

    only_own_name = names.all_changes(before.names, (member_id, _, _) => member_id == tx.user_id)
    tx.guard_rule("only staff can set someone else's name", only_own_name or is_staff)

    is_manager = roles.is_manager(tx.role)
    by_manager = parts.all_changes(before.parts, (_, _, _) => is_manager)
      and fittings.all_changes(before.fittings, (_, _, _) => is_manager)
    kept_by_manager = tx.keeps_rule("only a manager changes the estate's records", by_manager)
    proved require kept_by_manager

    by_staff = stock.all_changes(before.stock, (_, _, _) => is_staff)
    kept_by_staff = tx.keeps_rule("only the office changes the stock", by_staff)
    proved require kept_by_staff

    parts_are_fixed = parts.all_changes(before.parts, (_, old_part, new_part) => {
      (some(was), some(now)) = (old_part, new_part) else return true
      was.kind == now.kind and was.numbers == now.numbers
    })

    kept_parts_are_fixed = tx.keeps_rule("a part's kind and numbers never change", parts_are_fixed)
    proved require kept_parts_are_fixed
  }
}
