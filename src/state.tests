// These tests break each rule on purpose. The mutations never do, so nothing else would notice if a
// rule were weakened or removed.

data Caller { id: Text, role: Role }

const ann = Caller { id: "ann", role: :researcher }
const olga = Caller { id: "olga", role: :operator }
const home = Area { details: rows.AreaDetails { name: "Home", root: "/home" } }

// Returns the name of the first rule that the edit breaks, or "" if it's allowed.
fn broken_by(caller: Caller, make_edit: fn(edit State)) -> Text {
  var before = State {}
  before.areas.insert("home", home)
  var after = copy before, tx = saved_state.fake_tx(caller.id, Moment.epoch(), caller.role.rank())
  make_edit(edit after)
  saved_state.run_rules(before, after, edit tx)
  if tx.broken_rule is some(rule) { "{rule.text()}" } else { "" }
}

test "only operators can set someone else's name" {
  expect broken_by(ann, db => db.names.put("ann", "Ann")) == ""
  expect broken_by(olga, db => db.names.put("ann", "Ann")) == ""
  expect broken_by(ann, db => db.names.put("bo", "Bo"))
    == "only operators can set someone else's name"
}

test "only operators change the storage areas" {
  expect broken_by(olga, db => db.areas.put("new", home)) == ""
  expect broken_by(ann, db => db.areas.put("new", home))
    == "only operators change the storage areas"
}
