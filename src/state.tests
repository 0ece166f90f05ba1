// These tests break each rule on purpose. The mutations never do, so nothing else would notice if a
// rule were weakened or removed.
import ./rows { Wording }

fn sample_state() -> State {
  var sample = State {}
  sample.villages.insert("au", Village { name: "Au", position: 1 })
  sample.villages.insert("ried", Village { name: "Ried", position: 2 })
  sample.meanings.insert("butter", Meaning { wording: Wording { gloss: "butter" } })
  sample.meanings.insert("ant", Meaning { wording: Wording { gloss: "ant" } })
  sample
}

fn is_allowed(user_id: Str, role: Role, make_edit: fn(edit State)) -> Bool {
  before = sample_state()
  var after = copy before, tx = saved_state.fake_tx(user_id, Moment.epoch(), role.rank())
  make_edit(edit after)
  saved_state.run_rules(before, after, edit tx)
  tx.broken_rule is none
}

test "only an admin can set someone else's name" {
  expect is_allowed("ann", :reader, db => db.names.put("ann", "Ann"))
  expect not is_allowed("bo", :editor, db => db.names.put("ann", "Ann"))
  expect is_allowed("bo", :admin, db => db.names.put("ann", "Ann"))
}

fn takes_an_editor(make_edit: fn(edit State)) -> Bool {
  is_allowed("eva", :editor, make_edit) and not is_allowed("fritz", :fieldworker, make_edit)
}

test "only an editor changes the villages" {
  village = Village { name: "Matt", position: 3 }
  id = each("ried", "matt")
  expect takes_an_editor(db => db.villages.put(id, village))
  expect takes_an_editor(db => db.villages.remove("ried"))
}

test "only an editor changes the meanings" {
  id = each("ant", "bee")
  expect takes_an_editor(db => db.meanings.put(id, Meaning { wording: Wording { gloss: "bee" } }))
  expect takes_an_editor(db => db.meanings.remove("ant"))
}
