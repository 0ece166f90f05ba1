// Takes the same steps on the server and in the model of model.tests, and compares their screens.
import calls { Edit, Seen }
import server/scenarios { TestClient, kill, start }
import ../share/topics { Topic }
import ../share/words
import ./account { joined }
import ./answers { Heard, SetAside }
import ./asides
import ./boundaries
import ./field_sheets
import ./fieldwork
import ./grouping
import ./main { play }
import ./meanings { ListedMeaning }
import ./model { Filled, Model, Noted, Said, SentSheet, Typed }
import ./team { Team, confirmation, csv_rows, findings }
import ./villages { ListedVillage }
import ./word_list

with scenarios

// These are few, so that steps often meet.
type VillageNumber = Int where 0 <= it < 4
type MeaningNumber = Int where 0 <= it < 2
type Name = red | green | blue
type SheetRows = List<(VillageNumber, MeaningNumber, Typed?, Noted)> where it.size <= 6

type Step =
  | record(village: VillageNumber, meaning: MeaningNumber, typed: Typed)
  | correct(answer: u8, typed: Typed)
  | withdraw_or_restore(answer: u8)
  | answer_aside_or_back(answer: u8)
  | group(meaning: MeaningNumber, typed: Typed, word: Name?)
  | rename_word(meaning: MeaningNumber, from: Name, to: Name)
  | move_village(from: VillageNumber, to: VillageNumber)
  | rename_village(village: VillageNumber, name: Name)
  | reword(meaning: MeaningNumber, name: Name, topic: Topic)
  | village_aside_or_back(village: VillageNumber)
  | meaning_aside_or_back(meaning: MeaningNumber)
  | send_sheet(SheetRows)
  | withdraw_sheet(sheet: u8)
  | restore_sheet(sheet: u8)
  | restart

// Every test begins from these, so that its first step already has something to change.
const opening: List<Step> = [
  :record(0, 0, :anke), :record(1, 0, :with_dots_apart), :record(2, 0, :putter),
  :record(3, 0, :with_space), :group(0, :anke, :red), :group(0, :with_umlaut, :red),
  :group(0, :putter, :green), :record(0, 1, :anke), :record(2, 1, :with_umlaut),
  :record(2, 1, :in_lower_case), :group(1, :anke, :green), :group(1, :with_umlaut, :blue),
]

fn opened_survey() -> (Team, Model) {
  (names, glosses) = (["Alp", "Berg", "Ried", "See"], ["butter", "lard"])
  team = Team(names, glosses)
  var model = Model {
    villages: names.map(name => ListedVillage { id: team.id(name), name, is_set_aside: false }),
    meanings: glosses.map(gloss => ListedMeaning {
      id: team.id(gloss),
      wording: Wording { gloss },
      is_set_aside: false,
    }),
  }

  for step in opening { take_step(team, edit model, step) }
  (team, model)
}

// The server has to refuse a step just when the model does.
fn take_step(team: Team, edit model: Model, step: Step) {
  match step {
    :record(village, meaning, typed) => record(team, edit model, village, meaning, typed)
    :correct(answer, typed) => correct(team, edit model, Int(answer) % model.answers.size, typed)
    :withdraw_or_restore(answer) => {
      edit said = model.answers[Int(answer) % model.answers.size]
      said.is_withdrawn = not said.is_withdrawn
      team.fritz.send(Server.answers.set_withdrawn(said.id, said.is_withdrawn))
      model.leave_out_of_restores(Int(answer) % model.answers.size)
    }
    :answer_aside_or_back(answer) =>
      aside_or_back(team, edit model, Int(answer) % model.answers.size)
    :group(meaning, typed, word) => group(team, edit model, meaning, typed.spelling, word)
    :rename_word(meaning, from, to) => rename_word(team, edit model, meaning, from.name, to.name)
    :move_village(from, to) => {
      seen = Seen.of(model.villages.map(it => it.id))
      moved = model.villages.remove(from)
      model.villages.insert(to, moved)
      team.eva.send(Server.villages.reorder(seen, model.villages.map(it => it.id)))
    }
    :rename_village(village, name) => rename_village(team, edit model, village, name.name)
    :reword(meaning, name, topic) =>
      reword(team, edit model, meaning, Wording { gloss: name.name, german: "Fett", topic })
    :village_aside_or_back(number) => {
      edit village = model.villages[number]
      village.is_set_aside = not village.is_set_aside
      team.eva.send(Server.villages.set_aside(village.id, village.is_set_aside))
    }
    :meaning_aside_or_back(number) => {
      edit meaning = model.meanings[number]
      meaning.is_set_aside = not meaning.is_set_aside
      team.eva.send(Server.meanings.set_aside(meaning.id, meaning.is_set_aside))
    }
    :send_sheet(rows) => {
      sheet =
        rows.map(((village, meaning, typed, noted)) => Filled { village, meaning, typed, noted })
      send_sheet(team, edit model, sheet)
    }
    :withdraw_sheet(_) | :restore_sheet(_) if model.sheets.is_empty() => {}
    :withdraw_sheet(sheet) => withdraw_sheet(team, edit model, Int(sheet) % model.sheets.size)
    :restore_sheet(sheet) => restore_sheet(team, edit model, Int(sheet) % model.sheets.size)
    :restart => {
      kill()
      start([])
    }
  }
}

fn record(team: Team, edit model: Model, village_number: Int, meaning_number: Int, typed: Typed) {
  (village, meaning) = (model.villages[village_number], model.meanings[meaning_number])
  asked = model.question(village_number, meaning_number)
  call = Server.answers.record(Seen.of(asked), Heard { spelling: typed.text })
  if village.is_set_aside or meaning.is_set_aside {
    expect team.fritz.send(call) fails e and e.message.contains("aside")
  } else {
    model.answers.push(Said { id: team.fritz.send(call), asked, typed })
  }
}

fn correct(team: Team, edit model: Model, number: Int, typed: Typed) {
  said = copy model.answers[number]
  call = Server.answers.correct(said.id, Heard { spelling: typed.text })
  if said.is_withdrawn {
    expect team.fritz.send(call) fails e and e.message.contains("already withdrawn")
  } else {
    model.answers[number].is_withdrawn = true
    model.answers.push(Said { id: team.fritz.send(call), asked: said.asked, typed })
  }
}

fn send_sheet(team: Team, edit model: Model, sheet: [Filled]) {
  var file = "Village,Meaning,Spelling,Note\n"
  for row in sheet {
    asked = model.question(row.village, row.meaning)
    file.add("{asked.village},{asked.gloss},{row.typed?.text else "-"},{row.noted.text}\n")
  }

  expected = List.filled_by(sheet.size, at => model.finding(sheet, at))
  expect findings(team.fritz, file).map(it => it.1) == expected
  confirming = confirmation(team.fritz, file)
  if expected.any(it => it is :problem(_)) or not expected.has(:new) {
    expect team.fritz.send(confirming) fails e and e.kind is :invalid
    return
  }

  var sent = SentSheet { id: team.fritz.send(confirming), added: [] }
  notebook = team.fritz.send(Server.answers.mine()).reversed()
  for at, row in sheet {
    if expected[at] is :new and row.typed is some(typed) {
      (id, asked) = (notebook[model.answers.size].id, model.question(row.village, row.meaning))
      sent.added.push(model.answers.size)
      model.answers.push(Said { id, asked, typed, noted: row.noted })
    }
  }

  model.sheets.push(sent)
}

fn withdraw_sheet(team: Team, edit model: Model, number: Int) {
  team.fritz.send(Server.field_sheets.withdraw(model.sheets[number].id))
  standing = model.sheets[number].added.filter(it => not model.answers[it].is_withdrawn)
  for answer in standing { model.answers[answer].is_withdrawn = true }
  model.sheets[number].withdrawn += standing
}

fn restore_sheet(team: Team, edit model: Model, number: Int) {
  team.fritz.send(Server.field_sheets.restore(model.sheets[number].id))
  for answer in model.sheets[number].withdrawn { model.answers[answer].is_withdrawn = false }
  model.sheets[number].withdrawn = []
}

fn aside_or_back(team: Team, edit model: Model, number: Int) {
  edit said = model.answers[number]
  setting_aside = Server.asides.set_aside(said.id, "Doubt {number}")
  if said.reason.take() is some(reason) {
    expect team.eva.send(setting_aside) fails e and e.kind is :invalid
    team.eva.send(Server.asides.bring_back(Seen.of(SetAside {
      answer_id: said.id,
      by: "eva",
      reason,
    })))
  } else if said.is_withdrawn {
    expect team.eva.send(setting_aside) fails e and e.message.contains("withdrawn")
  } else {
    team.eva.send(setting_aside)
    said.reason = "Doubt {number}"
  }
}

// This and `rename_word` work out the new grouping as the page does.
fn group(team: Team, edit model: Model, meaning: Int, spelling: Str, word: Name?) {
  id = model.meanings[meaning].id
  seen = team.eva.send(Server.grouping.board(id)).grouping
  next = words.moved(seen, spelling, word.map(it => words.Headword(it.name)))
  call = Server.grouping.regroup(id, Seen.of(seen), next)
  is_recorded = model.answers.any(it => it.asked.meaning_id == id and it.typed.spelling == spelling)
  if word is not none and not is_recorded {
    expect team.eva.send(call) fails e and e.message.contains("has recorded")
    return
  }

  team.eva.send(call)
  match word {
    some(name) => model.words[(id, spelling)] = name.name
    none => _ = model.words.swap_remove((id, spelling))
  }
}

fn rename_word(team: Team, edit model: Model, meaning: Int, from: Str, to: Str) {
  id = model.meanings[meaning].id
  seen = team.eva.send(Server.grouping.board(id)).grouping
  team.eva.send(Server.grouping.regroup(id, Seen.of(seen), words.renamed(seen, from, to)))
  for key in model.words.keys() {
    if key.0 == id and model.words[key] == from { model.words[key] = to }
  }
}

fn rename_village(team: Team, edit model: Model, number: Int, name: Str) {
  village = copy model.villages[number]
  call = Server.villages.rename(village.id, Edit.of(village.name, name))
  if model.villages.any(it => it.id != village.id and it.name == name) {
    expect team.eva.send(call) fails e and e.message.contains("already a village")
  } else {
    _ = team.eva.send(call)
    model.villages[number].name = name
  }
}

fn reword(team: Team, edit model: Model, number: Int, wording: Wording) {
  meaning = copy model.meanings[number]
  call = Server.meanings.reword(meaning.id, Edit.of(meaning.wording, wording))
  if model.meanings.any(it => it.id != meaning.id and it.wording.gloss == wording.gloss) {
    expect team.eva.send(call) fails e and e.message.contains("already in the questionnaire")
  } else {
    _ = team.eva.send(call)
    model.meanings[number].wording = wording
  }
}

// ## The screens

fn expect_same_screens(team: Team, reader: TestClient, model: Model) {
  (places, eva) = (model.places(), team.eva)
  expect eva.send(Server.boundaries.valley()) == model.valley()
  for lower in 1..places.size {
    evidence = eva.send(Server.boundaries.evidence(places[lower - 1].id, places[lower].id))
    expect evidence == model.evidence(lower - 1)
  }

  expect eva.send(Server.word_list.whole()) == model.word_list()
  expect eva.send(Server.word_list.notes(true)) == model.listed_notes()
  expect reader.send(Server.word_list.notes(true)).is_empty()
  expect csv_rows(eva) == model.csv_rows()
  for meaning in model.asked() { expect_same_meaning(team, reader, model, meaning.id) }
  expect_same_gaps(team, model)
  expect_same_boards(team, model)

  notebook = team.fritz.send(Server.answers.mine()).reversed()
  expect notebook.map(it => (it.asked, Text(it.heard.spelling), it.is_withdrawn))
    == model.answers.map(it => (it.asked, Text(it.typed.text), it.is_withdrawn))
  expect notebook.map(it => it.set_aside?.reason) == model.answers.map(it => it.reason)
  expect notebook.map(it => Text(it.heard.note))
    == model.answers.map(it => Text(if it.noted.note == "" { "" } else { it.noted.text }))
  expect_same_sheets(team, model)
}

fn expect_same_sheets(team: Team, model: Model) {
  listed = team.fritz.send(Server.field_sheets.mine()).reversed()
  expect listed.map(it => it.id) == model.sheets.map(it => it.id)
  for at, sheet in model.sheets {
    expect listed[at].answer_count == sheet.added.size
    expect listed[at].can_withdraw == sheet.added.any(it => not model.answers[it].is_withdrawn)
    expect listed[at].can_restore == (sheet.withdrawn.size > 0)
  }
}

fn expect_same_meaning(team: Team, reader: TestClient, model: Model, id: Str) {
  stops = team.eva.send(Server.word_list.one(id)).stops
  expect stops.map(it => it.question.village_id) == model.places().map(it => it.id)
  for column, stop in stops {
    expect stop.differs_from_previous == model.cells(id)[column].differs_from_previous
    expect stop.answers.map(it => (it.answer.id, it.form, it.answer.set_aside?.reason))
      == model.standing(stop.question.village_id, id).map(it => (it.id, model.form(it), it.reason))
  }

  for stop in reader.send(Server.word_list.one(id)).stops {
    expect stop.answers.map(it => it.answer.id)
      == model.counted(stop.question.village_id, id).map(it => it.id)
  }
}

fn expect_same_gaps(team: Team, model: Model) {
  (agenda, open) = (team.fritz.send(Server.fieldwork.agenda(none, 1)), model.open_questions())
  expect agenda.questions == open and agenda.gap_count == open.size
  expect agenda.coverage.map(it => it.place) == model.places()
  for village in agenda.coverage {
    here = open.filter(it => it.question.village_id == village.place.id)
    expect team.fritz.send(Server.fieldwork.agenda(village.place.id, 1)).questions == here
    expect village.answered == model.asked().size - here.size
  }
}

fn expect_same_boards(team: Team, model: Model) {
  expect team.eva.send(Server.grouping.piles()) == model.piles()
  for meaning in model.meanings {
    board = team.eva.send(Server.grouping.board(meaning.id))
    expect board.slips.sorted_by(it => it.spelling[..]) == model.slips(meaning.id)
    for slip in board.slips {
      expect board.grouping.get(slip.spelling) == model.words.get((meaning.id, slip.spelling))
    }
  }
}

fn compare_after_each(steps: [Step]) {
  play(() => {
    var (team, model) = opened_survey()
    reader = joined("rita")
    for step in steps {
      take_step(team, edit model, step)
      expect_same_screens(team, reader, model)
    }
  })
}

test "every screen matches the model after each kind of step" {
  set_time_limit(2m)
  compare_after_each([
    :move_village(3, 1), :village_aside_or_back(2), :record(2, 0, :anke), :correct(1, :putter),
    :village_aside_or_back(2), :correct(1, :anke), :withdraw_or_restore(1), :withdraw_or_restore(2),
    :group(0, :with_umlaut, :blue), :group(0, :anke, none), :group(0, :in_lower_case, :red),
    :group(0, :anke, :green), :rename_word(1, :green, :blue), :rename_word(0, :green, :red),
    :rename_village(0, :red), :rename_village(1, :red), :reword(1, :red, :food),
    :reword(0, :red, :food), :meaning_aside_or_back(1), :record(0, 1, :putter),
    :correct(4, :putter), :restart, :meaning_aside_or_back(1), :record(0, 0, :anke),
    :record(2, 0, :putter), :rename_village(0, :blue), :reword(1, :green, :other),
    :reword(0, :blue, :food), :answer_aside_or_back(0), :answer_aside_or_back(2),
    :withdraw_or_restore(0), :withdraw_or_restore(0), :correct(0, :putter),
    :answer_aside_or_back(0), :answer_aside_or_back(3), :restart, :answer_aside_or_back(3),
  ])
}

type Steps = List<Step> where it.size <= 24

test "every screen matches the model, whatever the team does" (steps: Steps) {
  set_time_limit(5m)
  compare_after_each(steps)
}

// This adds the answers 7, 8 and 9.
const first_sheet: Step = :send_sheet([
  (0, 0, :with_space, :unseen), (0, 0, :anke, :roesi), (0, 0, :anke, :roesi_apart),
  (1, 1, :with_umlaut, :nothing), (1, 1, none, :roesi), (3, 1, :anke, :unseen),
])

test "every screen matches the model as sheets are sent, withdrawn and restored" {
  set_time_limit(2m)
  compare_after_each([
    first_sheet, :withdraw_or_restore(7), :answer_aside_or_back(8), :withdraw_sheet(0),
    :withdraw_or_restore(9), :rename_village(0, :red), first_sheet, :restart, :restore_sheet(0),
    :correct(9, :putter), :withdraw_sheet(0), :move_village(3, 1), :village_aside_or_back(1),
    first_sheet, :restore_sheet(0), :village_aside_or_back(1), first_sheet, :withdraw_sheet(1),
  ])
}

// This adds the answers 7 to 10, whose order by age isn't the valley's or the questionnaire's.
const noted_sheet: Step = :send_sheet([
  (2, 1, :putter, :roesi), (0, 0, :with_space, :roesi_apart), (2, 1, :with_dots_apart, :roesi),
  (1, 0, :putter, :roesi),
])

test "the notes to search match the model as their answers come and go" {
  set_time_limit(2m)
  compare_after_each([
    noted_sheet, :move_village(2, 0), :rename_village(0, :red), :village_aside_or_back(0),
    :village_aside_or_back(0), :meaning_aside_or_back(0), :meaning_aside_or_back(0),
    :answer_aside_or_back(7), :withdraw_or_restore(8), :correct(9, :anke), :restart,
    :answer_aside_or_back(7), :withdraw_sheet(0), :restore_sheet(0),
  ])
}

test "every screen matches the model, whatever the team does after a sheet" (steps: Steps) {
  set_time_limit(5m)

  // Sending it again asks what has become of each of its answers.
  compare_after_each([first_sheet, :withdraw_sheet(0)] + steps + [first_sheet])
}

test "every screen matches the model, whatever the team does to answers with notes" (steps: Steps) {
  set_time_limit(5m)
  compare_after_each([noted_sheet] + steps)
}
