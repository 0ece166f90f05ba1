// These tests break each rule on purpose. The mutations never do, so nothing else would notice if a
// rule were weakened or removed.
import ./rows { Entry, Question, Wording }

fn sample_state() -> State {
  var sample = State {}
  for id in ["fritz", "namesake"] { sample.names.insert(id, "Fritz Imhof") }
  sample.villages.insert("au", Village { name: "Au", position: 1 })
  sample.villages.insert("ried", Village { name: "Ried", position: 2 })
  sample.meanings.insert("butter", Meaning { wording: Wording { gloss: "butter" } })
  sample.meanings.insert("ant", Meaning { wording: Wording { gloss: "ant" } })
  sample.answers.insert("1", answer_by("fritz", "Anke"))
  sample.answers.insert("2", answer_by("fritz", "Ankä"))
  sample.answers.insert("aside", Answer { ..answer_by("fritz", "Putter"), set_aside_by: "eva" })
  sample.reasons.insert("aside", Private("eva", "Wrong village"))
  sample.field_notes.insert("1", Private("fritz", "Rosa, 81"))
  sample.words.insert(("butter", "Anke"), "Anke")
  sample.sheets.insert(("fritz", "rosa"), sheet_with(["1"]))
  sample.file_names.insert("rosa", Private("fritz", "rosa.csv"))
  sample
}

fn sheet_with(answer_ids: [Text]) -> Sheet { Sheet { recorded_at: Moment.epoch(), answer_ids } }

fn answer_by(
  author_id: Str,
  spelling: Str,
  village_id: Str = "au",
  meaning_id: Str = "butter",
) -> Answer {
  asked = Question { village_id, village: "Au", meaning_id, gloss: "butter" }
  Answer { entry: Entry { asked, spelling, author_id, recorded_at: Moment.epoch() } }
}

fn is_allowed(user_id: Str, role: Role, make_edit: fn(edit State)) -> Bool {
  before = sample_state()
  var after = copy before, tx = saved_state.fake_tx(user_id, Moment.epoch(), role.rank())
  make_edit(edit after)
  saved_state.run_rules(before, after, edit tx)
  tx.broken_rule is none
}

test "only an admin can set someone else's name" {
  expect is_allowed("ann", :reader, db => db.names.put("ann", "Ann"))
  expect not is_allowed("bo", :editor, db => db.names.put("ann", "Ann"))
  expect is_allowed("bo", :admin, db => db.names.put("ann", "Ann"))
}

test "nobody is given a blank name or someone else's, though namesakes may keep theirs" {
  name = each("Fritz Imhof", "fritz  imhof", "Fritz\u{a0}Im\u{ad}hof", "\u{200b}")
  expect not is_allowed("ann", :admin, db => db.names.put("ann", name))
  expect is_allowed("fritz", :reader, db => db.names.put("fritz", name)) == (name == "Fritz Imhof")
  expect not is_allowed("ann", :admin, db => {
    for id in ["ann", "bo"] { db.names.put(id, "Ann") }
  })
}

fn takes_an_editor(make_edit: fn(edit State)) -> Bool {
  is_allowed("eva", :editor, make_edit) and not is_allowed("fritz", :fieldworker, make_edit)
}

test "only an editor changes the villages" {
  village = Village { name: "Matt", position: 3 }
  id = each("ried", "matt")
  expect takes_an_editor(db => db.villages.put(id, village))
  expect takes_an_editor(db => db.villages.remove("ried"))
}

test "only an editor changes the meanings" {
  id = each("ant", "bee")
  expect takes_an_editor(db => db.meanings.put(id, Meaning { wording: Wording { gloss: "bee" } }))
  expect takes_an_editor(db => db.meanings.remove("ant"))
}

test "only an editor changes the grouping" {
  spelling = each("Anke", "Ankä")
  expect takes_an_editor(db => db.words.put(("butter", spelling), "Anken"))
  expect takes_an_editor(db => db.words.remove(("butter", "Anke")))
}

test "what a fieldworker wrote down is never altered, even by them or by an admin" {
  user = each("fritz", "ada")
  expect not is_allowed(user, :admin, db => db.answers.put("1", answer_by("fritz", "Butter")))
  expect not is_allowed(user, :admin, db => db.answers.put("1", answer_by("fritz", "Anke", "ried")))
  expect not is_allowed(user, :admin, db => db.answers.put("1", answer_by("ada", "Anke")))
  expect not is_allowed(user, :admin, db => db.answers.remove("2"))
  expect not is_allowed(user, :admin, db => db.field_notes.remove("1"))
  id = each("1", "2", "3")
  expect not is_allowed(user, :admin, db => db.field_notes.put(id, Private("fritz", "Unsure")))
}

test "a fieldworker records and withdraws only their own answers" {
  (id, answer) = each(
    ("3", answer_by("fritz", "Schmalz")),
    ("1", Answer { ..answer_by("fritz", "Anke"), is_withdrawn: true }),
    ("1", Answer { ..answer_by("fritz", "Anke"), went_with_sheet: true }),
  )
  expect is_allowed("fritz", :fieldworker, db => db.answers.put(id, answer))
  expect not is_allowed("fritz", :reader, db => db.answers.put(id, answer))
  expect not is_allowed("ada", :admin, db => db.answers.put(id, answer))
}

test "only an editor sets an answer aside, in their own name, or brings it back" {
  (anke, putter) = (answer_by("fritz", "Anke"), answer_by("fritz", "Putter"))
  expect takes_an_editor(db => db.answers.put("aside", putter))
  expect is_allowed("eva", :editor, db => db.answers.put("1", Answer {
    ..anke,
    set_aside_by: "eva",
  }))

  expect not is_allowed("emil", :admin, db => db.answers.put("1", Answer {
    ..anke,
    set_aside_by: "eva",
  }))

  own = Answer { ..anke, set_aside_by: "fritz" }
  expect not is_allowed("fritz", :fieldworker, db => db.answers.put("1", own))
}

test "setting an answer aside or bringing it back doesn't let an editor withdraw it" {
  withdrawn = Answer { ..answer_by("fritz", "Putter"), is_withdrawn: true }
  expect not is_allowed("eva", :editor, db => db.answers.put("aside", withdrawn))
  expect is_allowed("fritz", :fieldworker, db => db.answers.put("aside", Answer {
    ..withdrawn,
    set_aside_by: "eva",
  }))
}

test "a reason only changes as its answer is set aside or brought back" {
  id = each("1", "aside")
  expect not is_allowed("eva", :admin, db => db.reasons.put(id, Private("eva", "Unsure")))
  expect not is_allowed("eva", :admin, db => db.reasons.remove("aside"))
}

test "a fieldworker records a sheet in their own name, and it's never altered" {
  (sheet, name) = (sheet_with(["2"]), Private("fritz", Text("hans.csv")))
  expect is_allowed("fritz", :fieldworker, db => db.sheets.put(("fritz", "hans"), sheet))
  expect is_allowed("fritz", :fieldworker, db => db.file_names.put("hans", name))
  expect not is_allowed("fritz", :reader, db => db.sheets.put(("fritz", "hans"), sheet))
  expect not is_allowed("ada", :admin, db => db.sheets.put(("fritz", "hans"), sheet))
  expect not is_allowed("ada", :admin, db => db.file_names.put("hans", name))
  expect not is_allowed("fritz", :admin, db => db.sheets.put(("fritz", "rosa"), sheet))
  expect not is_allowed("fritz", :admin, db => db.sheets.remove(("fritz", "rosa")))
  expect not is_allowed("fritz", :admin, db => db.file_names.put("rosa", name))
}

test "an answer's village and meaning exist, and go on existing" {
  stray =
    each(answer_by("eva", "Anke", village_id: "matt"), answer_by("eva", "Anke", meaning_id: "bee"))
  expect not is_allowed("eva", :editor, db => db.answers.put("3", stray))
  expect not is_allowed("eva", :editor, db => db.villages.remove("au"))
  expect not is_allowed("eva", :editor, db => db.meanings.remove("butter"))
}

test "only a spelling that was recorded for a meaning is grouped under it" {
  key = each(
    ("butter", "Anken"),
    ("butter", "anke"),
    ("butter", "Anke "),
    ("ant", "Anke"),
    ("bee", "Anke"),
  )
  expect not is_allowed("eva", :editor, db => db.words.put(key, "Anke"))
  expect is_allowed("eva", :editor, db => {
    db.answers.put("3", Answer { ..answer_by("eva", " Bo\u{0308}le"), is_withdrawn: true })
    db.words.put(("butter", "Böle"), "Böle")
  })
}

test "no two words of a meaning have the same name, though another meaning's may" {
  name = each("anke", " Anke")
  expect not is_allowed("eva", :editor, db => db.words.put(("butter", "Ankä"), name))
  expect is_allowed("eva", :editor, db => db.words.put(("butter", "Ankä"), "Anke"))
  expect is_allowed("eva", :editor, db => db.words.put(("butter", "Anke"), name))
  expect is_allowed("eva", :editor, db => {
    db.answers.put("3", answer_by("eva", "Ankä", meaning_id: "ant"))
    db.words.put(("ant", "Ankä"), name)
  })
}

test "no two villages have the same name, even if one is set aside" {
  village = Village { name: each("Au", "AU", " Au"), position: 3, is_set_aside: each(false, true) }
  id = each("ried", "matt")
  expect not is_allowed("eva", :editor, db => db.villages.put(id, village))
  expect is_allowed("eva", :editor, db => db.villages.put("au", village))
}

test "no two meanings have the same name, even under different topics" {
  wording = Wording { gloss: each("butter", "Butter", "butter "), topic: :food }
  (id, meaning) = (each("ant", "bee"), Meaning { wording, is_set_aside: each(false, true) })
  expect not is_allowed("eva", :editor, db => db.meanings.put(id, meaning))
  expect is_allowed("eva", :editor, db => db.meanings.put("butter", meaning))
}
