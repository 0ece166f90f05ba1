// The questionnaire, which lists the everyday things that each village is asked to name.
import calls { Edit, Seen }
import server/backend { Tx, User }
import ../share/naming
import ./access
import ./rows { Meaning, Wording }
import ./soundness { differ_beyond_case, is_visible, look_different }
import ./state { State }

pub data ListedMeaning { key id: Text, wording: Wording, is_set_aside: Bool }

// Every meaning, including those that are set aside. They go by topic, and then oldest first.
pub fn in_order(db: State) -> List<ListedMeaning> {
  claim is_permutation(result, db.meanings.entries().map(row => listed(row.0, row.1)))
  claim every it in result { db.meanings.row(it.id)?.wording == it.wording }
  claim every it in result { db.meanings.row(it.id)?.is_set_aside == it.is_set_aside }
  claim every id: Text {
    db.meanings.row(id) is none or any it in result { it.id == id }
  }

  oldest_first = db.meanings.all().to_list().map(row => listed(row.0, row.1))
  oldest_first.sorted_by(meaning => Int(meaning.wording.topic))
}

pub fn listed(id: Str, meaning: Meaning) -> ListedMeaning {
  ListedMeaning { id, wording: meaning.wording, is_set_aside: meaning.is_set_aside }
}

pub fn find(db: State, id: Str) -> Meaning {
  db.meanings.get(id) else fail calls.not_found("That meaning isn't in the questionnaire.")
}

export query list(user: User, db: State) -> List<ListedMeaning> {
  access.permit(user, :editing)
  in_order(db)
}

export mutation add(user: User, edit db: State, edit tx: Tx, wording: Wording) -> Text {
  access.permit(user, :editing)
  append(edit db, edit tx, wording)
}

// Returns the new meaning's id.
pub fn append(edit db: State, edit tx: Tx, wording: Wording) -> Text {
  id = tx.new_id()
  check_new_gloss(db, id, wording.gloss)
  db.meanings.insert(id, Meaning { wording })
  id
}

export mutation reword(user: User, edit db: State, id: Text, change: Edit<Wording>) -> Wording {
  access.permit(user, :editing)
  meaning = find(db, id)
  wording = change.over(meaning.wording)
  if wording.gloss != meaning.wording.gloss { check_new_gloss(db, id, wording.gloss) }
  db.meanings.put(id, Meaning { ..meaning, wording })
  wording
}

export mutation set_aside(user: User, edit db: State, id: Text, is_set_aside: Bool) {
  access.permit(user, :editing)
  db.meanings.put(id, Meaning { ..find(db, id), is_set_aside })
}

export mutation delete(user: User, edit db: State, seen: Seen<ListedMeaning>) {
  access.permit(user, :editing)
  id = seen.value.id
  seen.check_unchanged(listed(id, find(db, id)))
  if db.answers.count_by(it => it.meaning, id) > 0 {
    fail calls.invalid("That meaning has answers, so it can't be deleted. You can set it aside.")
  }

  db.meanings.remove(id)
}

// A meaning that was listed twice would count twice at every boundary.
fn check_new_gloss(db: State, id: Str, gloss: Str) {
  claim if succeeds { is_visible(gloss) }
  claim if succeeds {
    every other_id: Text {
      if other_id != id and db.meanings.row(other_id)?.wording is some(other) {
        look_different(gloss, other.gloss)
          and differ_beyond_case(gloss, other.gloss)
          and differ_beyond_case(other.gloss, gloss)
      }
    }
  }

  if naming.is_blank(gloss) {
    fail calls.invalid("Enter a meaning. That one is blank.", field: "gloss")
  }

  wanted = naming.key(gloss)
  if in_order(db).any(other => other.id != id and naming.key(other.wording.gloss) == wanted) {
    fail calls.invalid("That meaning is already in the questionnaire.", field: "gloss")
  }
}
