// An invented valley, for trying the app out. Its words are modeled on Swiss German ones, but
// nobody recorded them.
//
// sample_valley.txt begins with the villages, and then has a paragraph for each meaning. That has a
// line for each word, with its spelling in each village, or "-". The line "?" is left ungrouped.
import calls
import server/backend { Tx, User }
import ../share/topics { Topic }
import ../share/words { Grouping }
import ./access
import ./answers { Heard }
import ./grouping
import ./meanings
import ./rows { Wording }
import ./soundness { adds_nothing_misleading, is_sound, notes_have_answers }
import ./state { State }
import ./villages

const source: Str = embed "sample_valley.txt"

export mutation load(user: User, edit db: State, edit tx: Tx) {
  access.permit(user, :editing)
  if db.villages.size() > 0 or db.meanings.size() > 0 {
    fail calls.invalid("The sample can only be loaded into an empty survey.")
  }

  paragraphs = source.split_text("\n\n").list()
  for name in paragraphs[0].words().list()[1..] {
    invariant if is_sound(old db) { is_sound(db) }
    invariant if notes_have_answers(old db) { notes_have_answers(db) }
    invariant adds_nothing_misleading(old db, db)

    _ = villages.append(edit db, edit tx, name)
  }

  for paragraph in paragraphs[1..] {
    invariant if is_sound(old db) { is_sound(db) }
    invariant if notes_have_answers(old db) { notes_have_answers(db) }
    invariant adds_nothing_misleading(old db, db)

    spec earlier = db
    add_meaning(edit db, edit tx, paragraph.lines())
    proof soundness.two_changes_add_nothing_misleading(old db, earlier, db)
  }
}

fn add_meaning(edit db: State, edit tx: Tx, lines: [Str]) {
  claim if succeeds and is_sound(old db) { is_sound(db) }
  claim if succeeds and notes_have_answers(old db) { notes_have_answers(db) }
  claim if succeeds { adds_nothing_misleading(old db, db) }

  meaning_id = meanings.append(edit db, edit tx, read_wording(lines[0]))
  var grouped = Grouping()
  for line in lines[1..] {
    invariant if is_sound(old db) { is_sound(db) }
    invariant if notes_have_answers(old db) { notes_have_answers(db) }
    invariant adds_nothing_misleading(old db, db)

    columns = line.words().list()
    for index, village_id in db.villages.all().keys() {
      invariant if is_sound(old db) { is_sound(db) }
      invariant if notes_have_answers(old db) { notes_have_answers(db) }
      invariant adds_nothing_misleading(old db, db)

      (headword, spelling) = (columns[0], columns[index + 1])
      if spelling == "-" { continue }
      asked = answers.open_question(db, village_id, meaning_id)
      _ = answers.write_down(edit db, edit tx, asked, Heard { spelling })
      if headword != "?" { grouped[spelling] = headword }
    }
  }

  grouping.save(edit db, meaning_id, grouped)
}

fn read_wording(line: Str) -> Wording {
  [topic, gloss, german, prompt] = line.split_text(" | ").list() else panic("not four columns")
  Wording { gloss, german, topic: Topic.from_name(topic) else panic("no such topic"), prompt }
}
