import calls { Edit }
import server/scenarios { Reply, TestClient }
import ../share/building { Outline }
import ../share/catalogue { Name }
import ./account { signed_in }
import ./blocks
import ./fittings
import ./layouts
import ./main { play }
import ./helpers/scenes { in_estate }

test "a second fitting or block can't take a Chinese name that's in use" with scenarios {
  in_estate(() => {
    manager = signed_in("admin")
    handle = Name { english: "Top window handle", chinese: "窗拉手" }
    expect manager.send(Server.fittings.add(handle, :kitchen, :window_handle)) fails e
      and e.message == "That room already has a fitting with this name."
    name = Name { english: "Hoi Keng House", chinese: "海景樓" }
    expect manager.send(Server.blocks.add(Outline { name, highest: 9, flats: ["A"] })) fails e
      and e.message == "Another block already has this name."
  })
}

// What a manager types, and what a reader makes of it.
table Spelling | typed: Str         | reads_as: Str {
  tap          | "Tap"              | "tap"
  shouted      | "TAP "             | "tap"
  sink         | "Sink tap"         | "sink tap"
  spaced       | "Sink  tap"        | "sink tap"
  wide         | "Ｓink\u{3000}tap" | "sink tap"
  chinese      | "龍頭"             | "龍頭"
  padded       | "龍頭\u{3000}"     | "龍頭"
}

// A reader of Chinese is shown the English name if there's no other.
data Typed { english: Spelling, chinese: Spelling? }

fn Typed.name(self) -> Name {
  Name { english: @english.typed, chinese: @chinese?.typed else "" }
}

fn Typed.in_chinese(self) -> Str { (@chinese else @english).reads_as }

// A layout has only an English name.
type Named = fitting | block | layout

fn reads_the_same(named: Named, first: Typed, second: Typed) -> Bool {
  first.english.reads_as == second.english.reads_as
    or (named != :layout and first.in_chinese() == second.in_chinese())
}

fn outline(typed: Typed) -> Outline { Outline { name: typed.name(), highest: 9, flats: ["A"] } }

fn add(manager: TestClient, named: Named, typed: Typed) -> Text {
  match named {
    :fitting => manager.send(Server.fittings.add(typed.name(), :kitchen, :tap))
    :block => manager.send(Server.blocks.add(outline(typed)))
    :layout => manager.send(Server.layouts.add(typed.name().english, none))
  }
}

fn rename(manager: TestClient, named: Named, id: Str, was: Typed, now: Typed) -> Reply {
  (before, after) = (was.name(), now.name())
  match named {
    :fitting => manager.post_call(Server.fittings.rename(id, Edit.of(before, after)))
    :block => manager.post_call(Server.blocks.update(id, Edit.of(outline(was), outline(now))))
    :layout => manager.post_call(Server.layouts.rename(id, Edit.of(before.english, after.english)))
  }
}

// The Bool says whether to rename the newest, in place of adding another.
type Entries = List<(Typed, Bool)> where it.size <= 12

test "a name is taken exactly when it reads like no other, in either language" (entries: Entries)
    with scenarios {
  set_time_limit(2m)
  play(() => {
    manager = signed_in("admin")
    for named in Named.all {
      var saved = List<(Text, Typed)>()
      for (typed, is_renaming) in entries {
        renamed = if is_renaming { saved.pop() } else { none }
        is_free = not saved.any(other => reads_the_same(named, other.1, typed))
        if renamed is some((id, was)) {
          expect rename(manager, named, id, was, typed).status() == if is_free { 200 } else { 400 }
          saved.push((id, if is_free { typed } else { was }))
        } else if is_free {
          saved.push((add(manager, named, typed), typed))
        } else {
          expect add(manager, named, typed) fails e and e.message.contains("this name")
        }
      }
    }
  })
}
