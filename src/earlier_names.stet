// The names that answers were recorded under, where an editor has changed them since. Without
// them, renaming would put a word in a village's mouth.
import ./facts
import ./rows { Question }
import ./state { State }
import ./survey { Place, Scope }

// Each list has a name once, oldest answer first.
pub data EarlierNames {
  asked_as: Map<Text, List<Text>> = Map(),     // by meaning id
  recorded_as: Map<Text, List<Text>> = Map(),  // by village id
}

// This goes by the answers that are shown for these villages.
pub fn among(db: State, places: [Place]) -> EarlierNames {
  claim facts.are_the_earlier_names(db, places, result)

  questions = shown_questions(db, places)
  reworded = questions.filter(it => db.meanings.get(it.meaning_id)?.wording.gloss != it.gloss)
  renamed = questions.filter(it => db.villages.get(it.village_id)?.name != it.village)
  EarlierNames {
    asked_as: by_key(reworded.map(it => (it.meaning_id, it.gloss))),
    recorded_as: by_key(renamed.map(it => (it.village_id, it.village))),
  }
}

// Ids sort by age, so these come oldest first.
fn shown_questions(db: State, places: [Place]) -> List<Question> {
  claim every asked: Question { result.has(asked) == facts.is_shown(db, places, asked) }

  (answers, scope) = (db.answers.all().values(), Scope(db, places))
  prove every answer in answers { not answer.counts() or facts.counts(db, answer.entry) }
  answers.filter_map(answer => if scope.shows(answer) {
    some(copy answer.entry.asked)
  } else {
    none
  })
}

// Lists each key's names once, in the order in which they first come.
pub fn by_key<K: Key + Copy + Owned>(pairs: [(K, Text)]) -> Map<K, List<Text>> {
  claim every key: K {
    every name: Text {
      (result.get(key)?.has(name) == true) == pairs.has((key, name))
    }
  }

  var listed = Map<K, List<Text>>()
  for done, pair in pairs {
    invariant every key: K {
      every name: Text {
        (listed.get(key)?.has(name) == true) == pairs[..done].has((key, name))
      }
    }

    edit names = listed.get_or_insert(pair.0, [])
    if not names.has(pair.1) { names.push(pair.1) }
  }

  listed
}
