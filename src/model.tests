// A survey kept in plain lists, and what each screen should show of it. It's written from SPEC.md,
// README.md and NOTES.md, and calls none of the server's code. survey.tests compares the two.
import ../share/topics { Topic }
import ./boundaries { Boundary, Contrast, Evidence, Valley }
import ./compare { Form, Tally, Verdict }
import ./earlier_names { EarlierNames }
import ./fieldwork { OpenQuestion }
import ./gaps { Worth }
import ./grouping { Pile, Slip }
import ./meanings { ListedMeaning }
import ./rows { Question }
import ./sheet_preview { Finding, Problem }
import ./survey { Place }
import ./villages { ListedVillage }
import ./word_list { Cell, ListedLine, ListedNote, WordList }

// What a fieldworker may type, and the spelling that it counts as.
pub table Typed   | text: Str      | spelling: Str {
  anke            | "Anke"         | "Anke"
  with_space      | "Anke "        | "Anke"
  with_umlaut     | "Ankä"         | "Ankä"
  with_dots_apart | "Anka\u{0308}" | "Ankä"
  in_lower_case   | "anke"         | "anke"
  putter          | "Putter"       | "Putter"
}

// The same for a note.
pub table Noted | text: Str       | note: Str {
  nothing       | ""              | ""
  unseen        | "\u{200b}"      | ""
  roesi         | "Rösi"          | "Rösi"
  roesi_apart   | " Ro\u{0308}si" | "Rösi"
}

// It has a reason while it's set aside.
pub data Said {
  id: Text,
  asked: Question,
  typed: Typed,
  noted: Noted = :nothing,
  is_withdrawn: Bool = false,
  reason: Text? = none,
}

// `added` and `withdrawn` are places in `Model.answers`. The second has those that a restore takes.
pub data SentSheet { id: Text, added: List<Int>, withdrawn: List<Int> = [] }

pub data Model {
  villages: List<ListedVillage> = [],      // down the valley
  meanings: List<ListedMeaning> = [],      // oldest first
  answers: List<Said> = [],                // oldest first
  sheets: List<SentSheet> = [],            // oldest first
  words: Map<(Text, Text), Text> = Map(),  // by meaning id and spelling
}

pub fn Model.places(self) -> List<Place> {
  @villages.filter(it => not it.is_set_aside).map(it => Place { id: it.id, name: it.name })
}

pub fn Model.asked(self) -> List<ListedMeaning> {
  Topic.all.flat_map(
    topic => @meanings.filter(it => it.wording.topic == topic and not it.is_set_aside)
  )
}

pub fn Model.standing(self, village_id: Str, meaning_id: Str) -> List<Said> {
  @answers.filter(it => {
    it.asked.village_id == village_id and it.asked.meaning_id == meaning_id and not it.is_withdrawn
  })
}

pub fn Model.counted(self, village_id: Str, meaning_id: Str) -> List<Said> {
  @standing(village_id, meaning_id).filter(it => it.reason is none)
}

pub fn Model.form(self, said: Said) -> Form {
  spelling = said.typed.spelling
  Form { spelling, word: @words.get((said.asked.meaning_id, spelling)) }
}

fn Model.forms(self, column: Int, meaning_id: Str) -> List<Form> {
  var forms = List<Form>()
  place = @places().get(column) else return forms
  for said in @counted(place.id, meaning_id) {
    if not forms.has(@form(said)) { forms.push(@form(said)) }
  }

  forms
}

fn Model.words_at(self, column: Int, meaning_id: Str) -> List<Text> {
  @forms(column, meaning_id).filter_map(form => form.word)
}

fn Model.verdict(self, upper: Int, lower: Int, meaning_id: Str) -> Verdict {
  (above, below) = (@words_at(upper, meaning_id), @words_at(lower, meaning_id))
  if above.is_empty() or below.is_empty() { return :unknown }
  if above.any(word => below.has(word)) { :same } else { :different }
}

// ## Earlier names

fn once_each(names: [Text]) -> List<Text> {
  var listed = List<Text>()
  for name in names {
    if not listed.has(name) { listed.push(name) }
  }

  listed
}

fn Model.earlier_names(self, places: [Place]) -> EarlierNames {
  counted = places.flat_map(place => @asked().flat_map(meaning => @counted(place.id, meaning.id)))
  questions = @answers.filter(it => counted.has(it)).map(it => it.asked)
  var earlier = EarlierNames {}
  for meaning in @asked() {
    names = questions.filter(it => it.meaning_id == meaning.id).map(it => it.gloss)
    others = once_each(names).filter(name => name != meaning.wording.gloss)
    if not others.is_empty() { earlier.asked_as[meaning.id] = others }
  }

  for place in places {
    names = questions.filter(it => it.village_id == place.id).map(it => it.village)
    others = once_each(names).filter(name => name != place.name)
    if not others.is_empty() { earlier.recorded_as[place.id] = others }
  }

  earlier
}

// ## The chart

pub fn Model.valley(self) -> Valley {
  var boundaries = List<Boundary>()
  for lower in 1..@places().size { boundaries.push(@evidence(lower - 1).boundary) }
  Valley { places: @places(), meaning_count: @asked().size, boundaries }
}

pub fn Model.evidence(self, upper: Int) -> Evidence {
  contrasts = @asked().map(meaning => Contrast {
    meaning_id: meaning.id,
    gloss: meaning.wording.gloss,
    german: meaning.wording.german,
    upper: @forms(upper, meaning.id),
    lower: @forms(upper + 1, meaning.id),
    verdict: @verdict(upper, upper + 1, meaning.id),
  })

  differences = contrasts.filter(it => it.verdict is :different)
  tally = Tally {
    different: differences.size,
    same: contrasts.count(it => it.verdict is :same),
    unknown: contrasts.count(it => it.verdict is :unknown),
  }

  (places, examples) = (@places(), differences[..min(differences.size, 4)])
  Evidence {
    boundary: Boundary { upper: places[upper], lower: places[upper + 1], tally, examples },
    contrasts,
    earlier: @earlier_names(places[upper..upper + 2]),
    previous: places.get(upper - 1),
    next: places.get(upper + 2),
  }
}

// ## The word list

pub fn Model.cells(self, meaning_id: Str) -> List<Cell> {
  List.filled_by(@places().size, column => Cell {
    forms: @forms(column, meaning_id),
    differs_from_previous: @verdict(column - 1, column, meaning_id) is :different,
  })
}

pub fn Model.word_list(self) -> WordList {
  lines = @asked().map(it => ListedLine { id: it.id, wording: it.wording, cells: @cells(it.id) })
  WordList { places: @places(), lines, earlier: @earlier_names(@places()) }
}

// What the team's search looks in.
pub fn Model.listed_notes(self) -> List<ListedNote> {
  shown = @places().flat_map(place => @asked().flat_map(meaning => @counted(place.id, meaning.id)))
  @answers.filter(it => shown.has(it) and it.noted.note != "").map(it => ListedNote {
    answer_id: it.id,
    village_id: it.asked.village_id,
    meaning_id: it.asked.meaning_id,
    spelling: it.typed.text,
    note: it.noted.text,
  })
}

pub fn Model.csv_rows(self) -> List<Text> {
  var rows = List<Text>()
  for meaning in @asked() {
    about = "{meaning.wording.topic.label},{meaning.wording.gloss},{meaning.wording.german}"
    for column, place in @places() {
      for form in @forms(column, meaning.id) {
        behind = @counted(place.id, meaning.id).filter(it => @form(it) == form)
        glosses = once_each(behind.map(it => it.asked.gloss)).join("; ")
        names = once_each(behind.map(it => it.asked.village)).join("; ")
        rows.push("{about},{place.name},{form.spelling},{form.word else ""},{glosses},{names}")
      }
    }
  }

  rows
}

// ## Field sheets

// `village` and `meaning` are places in the model's lists. With no spelling, the row has a dash.
pub data Filled { village: Int, meaning: Int, typed: Typed?, noted: Noted }

pub fn Model.question(self, village: Int, meaning: Int) -> Question {
  Question {
    village_id: @villages[village].id,
    village: @villages[village].name,
    meaning_id: @meanings[meaning].id,
    gloss: @meanings[meaning].wording.gloss,
  }
}

pub fn Model.finding(self, sheet: [Filled], at: Int) -> Finding {
  row = sheet[at]
  var problems = List<Problem>()
  if @villages[row.village].is_set_aside { problems.push(:village_aside) }
  if @meanings[row.meaning].is_set_aside { problems.push(:meaning_aside) }
  if not problems.is_empty() { return :problem(problems) }
  typed = row.typed else return :no_spelling

  asked = @question(row.village, row.meaning)
  repeated = @answers.filter(it => {
    (it.asked.village_id, it.asked.meaning_id) == (asked.village_id, asked.meaning_id)
      and (it.typed.spelling, it.noted.note) == (typed.spelling, row.noted.note)
  })

  is_above = sheet[..at].any(it => {
    (it.village, it.meaning) == (row.village, row.meaning)
      and it.typed?.spelling == typed.spelling
      and it.noted.note == row.noted.note
  })

  if repeated.is_empty() {
    return if is_above { :repeat } else { :new }
  }

  if repeated.any(it => not it.is_withdrawn and it.reason is none) { return :repeat }
  :lapsed_repeat(if repeated.all(it => it.is_withdrawn) { :withdrawn } else { :set_aside })
}

// Its author has withdrawn or restored this answer by hand.
pub fn Model.leave_out_of_restores(edit self, answer: Int) {
  for edit sheet in @sheets { sheet.withdrawn.retain(it => it != answer) }
}

// ## The gaps

fn Model.nearest_word(self, from: Int, step: Int, meaning_id: Str) -> Int? {
  next = from + step
  if not (0 <= next < @places().size) { return none }
  if @words_at(next, meaning_id).is_empty() { @nearest_word(next, step, meaning_id) } else { next }
}

fn Model.open_question(self, column: Int, meaning: ListedMeaning) -> OpenQuestion {
  (places, id) = (@places(), meaning.id)
  (above, below) = (@nearest_word(column, -1, id), @nearest_word(column, 1, id))
  comparisons = [column - 1, column + 1].count(it => not @words_at(it, id).is_empty())
  worth: Worth = if @verdict(above else column, below else column, id) is :different {
    if comparisons == 2 { :pins_a_change } else { :narrows_a_change }
  } else {
    [Worth.no_comparison, :one_comparison, :two_comparisons][comparisons]
  }

  OpenQuestion {
    question: Question {
      village_id: places[column].id,
      village: places[column].name,
      meaning_id: id,
      gloss: meaning.wording.gloss,
    },
    wording: meaning.wording,
    worth,
    above: above.map(it => places[it].name),
    below: below.map(it => places[it].name),
  }
}

fn Model.most_differences_beside(self, village_id: Str) -> Int {
  beside = @valley().boundaries.filter(it => it.upper.id == village_id or it.lower.id == village_id)
  beside.map(it => it.tally.different).max() else 0
}

// Sorts are stable, so the last one counts most.
pub fn Model.open_questions(self) -> List<OpenQuestion> {
  var open = List<OpenQuestion>()
  for column, place in @places() {
    for meaning in @asked() {
      if @counted(place.id, meaning.id).is_empty() { open.push(@open_question(column, meaning)) }
    }
  }

  open.sort_by(it => -@most_differences_beside(it.question.village_id))
  open.sorted_by(it => Int(it.worth))
}

// ## The editor's board

// These go by spelling, and include what's said in the villages that are set aside.
pub fn Model.slips(self, meaning_id: Str) -> List<Slip> {
  slips = ["Anke", "Ankä", "Putter", "anke"].map(spelling => {
    heard_in = @villages.filter(
      it => @counted(it.id, meaning_id).any(said => said.typed.spelling == spelling)
    )
    Slip { spelling, heard_in: heard_in.map(it => Text(it.name)) }
  })

  slips.filter(it => not it.heard_in.is_empty() or @words.has((meaning_id, it.spelling)))
}

pub fn Model.piles(self) -> List<Pile> {
  @asked().map(meaning => {
    slips = @slips(meaning.id)
    words = slips.filter_map(it => @words.get((meaning.id, it.spelling)).map(word => Text(word)))
    Pile {
      id: meaning.id,
      gloss: meaning.wording.gloss,
      word_count: Set.of(words).size,
      ungrouped_count: slips.size - words.size,
    }
  })
}
