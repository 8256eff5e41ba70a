// The office's list of parts.
import server/backend { Staff }
import ../share/catalogue { Hand, Kind, Listing, Part }
import ./state { State }

pub data Version { hand: Hand, key number: Text }
pub data ListedPart { key id: Text, kind: Kind, listing: Listing, versions: List<Version> }

export query list(_: Staff, db: State) -> List<ListedPart> {
  db.parts.all().map(row => listed(row.key(), row.value()))
}

fn listed(id: Str, part: Part) -> ListedPart {
  versions = part.versions().map(((hand, number)) => Version { hand, number })
  ListedPart { id, kind: part.kind, listing: part.listing, versions }
}
