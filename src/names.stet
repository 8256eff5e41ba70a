// People choose between fittings, blocks and layouts by their names alone.
import unicode
import ../share/catalogue { Name }

// Whether a reader of either language would take one for the other.
pub fn clash(first: Name, second: Name) -> Bool {
  read_alike(first.english, second.english) or read_alike(first.in_chinese(), second.in_chinese())
}

pub fn read_alike(first: Str, second: Str) -> Bool { key(first) == key(second) }

// A Chinese keyboard types wide letters and spaces, and a page shows a run of spaces as one.
fn key(name: Str) -> Text {
  unicode.name_key(unicode.nfkc(name).words().list().join(" "))
}
