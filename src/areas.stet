// The storage areas, such as the home directories. Everyone may read them, and operators keep them.
import calls { Edit, Seen }
import time { Date }
import unicode
import server/backend { Staff, Tx, User }
import ./rows { Area, AreaDetails }
import ./state { State }

pub data ListedArea { key id: Text, details: AreaDetails }

export query list(_: User, db: State) -> List<ListedArea> { by_name(db) }

// These count only the backups that aren't marked erased.
pub data Coverage { area: ListedArea, backup_count: Int, newest: Date?, is_in_use: Bool }

// Shows an operator where the list of backups has fallen behind.
export query coverage(_: Staff, db: State) -> List<Coverage> {
  shelf = db.shelf()
  by_name(db).map(area => {
    covering = shelf.filter(entry => entry.backup.details.area_ids.has(area.id))
    newest = covering.map(entry => entry.backup.details.taken_on).max()
    Coverage { area, backup_count: covering.size, newest, is_in_use: db.is_area_in_use(area.id) }
  })
}

fn by_name(db: State) -> List<ListedArea> {
  listed = db.areas.all().map(row => ListedArea { id: row.key(), details: row.value().details })
  listed.sorted_by(area => unicode.name_key(area.details.name))
}

export mutation add(_: Staff, edit db: State, edit tx: Tx, details: AreaDetails) -> Text {
  id = tx.new_id()
  check_name_is_free(db, id, details.name)
  db.areas.insert(id, Area { details })
  id
}

export mutation update(
  _: Staff,
  edit db: State,
  id: Text,
  change: Edit<AreaDetails>,
) -> AreaDetails {
  details = change.over(find(db, id))
  check_name_is_free(db, id, details.name)
  db.areas.put(id, Area { details })
  details
}

export mutation remove(_: Staff, edit db: State, seen: Seen<ListedArea>) {
  id = seen.value.id
  seen.check_unchanged(ListedArea { id, details: find(db, id) })
  if db.is_area_in_use(id) {
    fail calls.invalid("A backup or a request names this storage area, so it has to stay.")
  }

  db.areas.remove(id)
}

pub fn name_of(db: State, id: Str) -> Text {
  db.areas.get(id)?.details.name else panic("a storage area that's in use isn't removed")
}

fn find(db: State, id: Str) -> AreaDetails {
  db.areas.get(id)?.details else fail calls.not_found("That storage area has been removed.")
}

fn check_name_is_free(db: State, id: Str, name: Str) {
  for other in db.areas.all() {
    if other.key() != id
        and unicode.name_key(other.value().details.name) == unicode.name_key(name) {
      fail calls.invalid("Another storage area has that name.", field: "name")
    }
  }
}
