// What the saved rows mean, in the words of SPEC.md. None of this runs. It's what the chart and the
// word list are proved against, so it calls none of their code.
import unicode
import server/private_rows
import ./compare { Form, Verdict }
import ./earlier_names { EarlierNames }
import ./meanings { ListedMeaning }
import ./rows { Answer, Entry, Question, Wording }
import ./state { State }
import ./survey { Place }
import ./word_list { ListedNote }

// ## What's compared

// These are just the villages that aren't set aside, each once, in the editor's order.
pub spec fn is_the_valley(db: State, places: [Place]) -> Bool {
  only_compared = every place in places {
    db.villages.row(place.id) is some(village)
      and not village.is_set_aside
      and village.name == place.name
  }

  none_missed = every id: Text {
    if db.villages.row(id)?.is_set_aside == false {
      any place in places { place.id == id }
    }
  }

  in_order = every at, lower in places {
    every upper in places[..at] { is_above(db, upper.id, lower.id) }
  }

  only_compared and none_missed and in_order
}

pub spec fn is_above(db: State, upper_id: Str, lower_id: Str) -> Bool {
  upper_id != lower_id
    and db.villages.row(upper_id) is some(upper)
    and db.villages.row(lower_id) is some(lower)
    and upper.position <= lower.position
}

pub spec fn asked_ids(db: State) -> [Text] {
  listed = db.meanings.entries().map(row => ListedMeaning {
    id: row.0,
    wording: row.1.wording,
    is_set_aside: row.1.is_set_aside,
  })

  listed.filter(meaning => not meaning.is_set_aside).map(meaning => meaning.id)
}

pub spec fn is_worded(db: State, meaning_id: Str, wording: Wording) -> Bool {
  db.meanings.row(meaning_id)?.wording == wording
}

// ## What a village says

pub spec fn spelling(entry: Entry) -> Str { unicode.nfc(unicode.trim(entry.spelling)) }

pub spec fn counts(db: State, entry: Entry) -> Bool {
  any id: Text {
    db.answers.row(id) is some(answer)
      and answer.entry == entry
      and not answer.is_withdrawn
      and answer.set_aside_by is none
  }
}

// The village has an answer that counts, with this form's spelling, and the form has that
// spelling's word.
pub spec fn says(db: State, village_id: Str, meaning_id: Str, form: Form) -> Bool {
  form.word == db.words.row((meaning_id, form.spelling)) and any entry: Entry {
    counts(db, entry)
      and entry.asked.village_id == village_id
      and entry.asked.meaning_id == meaning_id
      and spelling(entry) == form.spelling
  }
}

pub spec fn are_the_forms(db: State, village_id: Str, meaning_id: Str, forms: [Form]) -> Bool {
  every form: Form { forms.has(form) == says(db, village_id, meaning_id, form) }
}

pub spec fn are_the_cells(
  db: State,
  places: [Place],
  meaning_id: Str,
  cells: [List<Form>],
) -> Bool {
  cells.size == places.size
    and every at, forms in cells { are_the_forms(db, places[at].id, meaning_id, forms) }
}

// ## What has been renamed

// A screen that has these villages shows an answer that was recorded under this question.
pub spec fn is_shown(db: State, places: [Place], asked: Question) -> Bool {
  (any entry: Entry { counts(db, entry) and entry.asked == asked })
    and db.meanings.row(asked.meaning_id)?.is_set_aside == false
    and any place in places { place.id == asked.village_id }
}

// These are all the names that the shown answers were recorded under, apart from today's.
pub spec fn are_the_earlier_names(db: State, places: [Place], earlier: EarlierNames) -> Bool {
  every id: Text {
    every name: Text {
      was_asked_as = db.meanings.row(id)?.wording.gloss != name and any asked: Question {
        is_shown(db, places, asked) and asked.meaning_id == id and asked.gloss == name
      }

      was_recorded_as = db.villages.row(id)?.name != name and any asked: Question {
        is_shown(db, places, asked) and asked.village_id == id and asked.village == name
      }

      (earlier.asked_as.get(id)?.has(name) == true) == was_asked_as
        and (earlier.recorded_as.get(id)?.has(name) == true) == was_recorded_as
    }
  }
}

// ## The notes that are searched

spec fn written_note(db: State, answer_id: Str) -> Str? {
  stored = try db.field_notes.row(answer_id)
  stored.read(private_rows.read_as(stored.owner))
}

// The word list shows this answer, and it has a note.
pub spec fn is_searched(db: State, answer_id: Str) -> Bool {
  db.answers.row(answer_id) is some(answer)
    and not answer.is_withdrawn
    and answer.set_aside_by is none
    and db.villages.row(answer.entry.asked.village_id)?.is_set_aside == false
    and db.meanings.row(answer.entry.asked.meaning_id)?.is_set_aside == false
    and db.field_notes.row(answer_id) is not none
}

// The note is as it was written, and has its own answer's village, meaning and spelling.
pub spec fn is_true_note(db: State, listed: ListedNote) -> Bool {
  written_note(db, listed.answer_id) == listed.note
    and db.answers.row(listed.answer_id)?.entry is some(entry)
    and entry.asked.village_id == listed.village_id
    and entry.asked.meaning_id == listed.meaning_id
    and entry.spelling == listed.spelling
}

// ## When two villages differ

spec fn has_grouped_answer(db: State, village_id: Str, meaning_id: Str) -> Bool {
  any form: Form {
    says(db, village_id, meaning_id, form) and form.word is not none
  }
}

pub spec fn verdict(db: State, upper_id: Str, lower_id: Str, meaning_id: Str) -> Verdict {
  opaque

  both_grouped =
    has_grouped_answer(db, upper_id, meaning_id) and has_grouped_answer(db, lower_id, meaning_id)
  share_a_word = any ours: Form {
    says(db, upper_id, meaning_id, ours) and ours.word is not none and any theirs: Form {
      says(db, lower_id, meaning_id, theirs) and theirs.word == ours.word
    }
  }

  if share_a_word { :same } else if both_grouped { :different } else { :unknown }
}

// How many of the meanings that are asked get this verdict.
pub spec fn count(db: State, upper: Place, lower: Place, wanted: Verdict) -> Int {
  asked_ids(db).count(id => verdict(db, upper.id, lower.id, id) == wanted)
}

// If a village's answers for a meaning are all withdrawn, set aside or ungrouped, or it has none,
// then it neither differs from another village nor agrees with one.
pub proof fn only_a_standing_grouped_answer_counts(
  db: State,
  village_id: Str,
  other_id: Str,
  meaning_id: Str,
) {
  require every id: Text {
    if db.answers.row(id) is some(answer)
        and answer.entry.asked.village_id == village_id
        and answer.entry.asked.meaning_id == meaning_id {
      answer.is_withdrawn
        or answer.set_aside_by is not none
        or db.words.row((meaning_id, spelling(answer.entry))) is none
    }
  }

  claim verdict(db, village_id, other_id, meaning_id) is :unknown
  claim verdict(db, other_id, village_id, meaning_id) is :unknown
}

pub proof fn cells_give_the_verdicts(
  db: State,
  places: [Place],
  meaning_id: Str,
  cells: [List<Form>],
) {
  require are_the_cells(db, places, meaning_id, cells)
  claim every at in 0..cells.size - 1 {
    compare.verdict(cells[at], cells[at + 1])
      == verdict(db, places[at].id, places[at + 1].id, meaning_id)
  }
}
