// The villages, which an editor keeps in order from the head of the valley to its mouth.
import calls { Edit, Seen }
import server/backend { Tx, User }
import ../share/naming
import ./access
import ./facts
import ./rows { Village, VillageName }
import ./soundness { differ_beyond_case, is_visible, look_different }
import ./state { State }

pub data ListedVillage { key id: Text, name: VillageName, is_set_aside: Bool }

// Every village, including those that are set aside.
pub fn in_order(db: State) -> List<ListedVillage> {
  claim every it in result {
    db.villages.row(it.id) is some(village) and it == listed(it.id, village)
  }

  claim every id: Text {
    db.villages.row(id) is none or any it in result { it.id == id }
  }

  claim every lower in 0..result.size {
    every upper in 0..lower { facts.is_above(db, result[upper].id, result[lower].id) }
  }

  sorted = db.villages.all().to_list().sorted_by(((_, village)) => village.position)
  sorted.map(((id, village)) => listed(id, village))
}

fn listed(id: Str, village: Village) -> ListedVillage {
  ListedVillage { id, name: village.name, is_set_aside: village.is_set_aside }
}

pub fn find(db: State, id: Str) -> Village {
  db.villages.get(id) else fail calls.not_found("That village isn't in the survey.")
}

export query list(user: User, db: State) -> List<ListedVillage> {
  access.permit(user, :editing)
  in_order(db)
}

export mutation add(user: User, edit db: State, edit tx: Tx, name: VillageName) -> Text {
  access.permit(user, :editing)
  append(edit db, edit tx, name)
}

// A new village goes last, at the mouth of the valley. This returns its id.
pub fn append(edit db: State, edit tx: Tx, name: VillageName) -> Text {
  id = tx.new_id()
  check_new_name(db, id, name)
  last = db.villages.all().values().map(village => village.position).max() else 0
  db.villages.insert(id, Village { name, position: last + 1 })
  id
}

export mutation rename(
  user: User,
  edit db: State,
  id: Text,
  change: Edit<VillageName>,
) -> VillageName {
  access.permit(user, :editing)
  village = find(db, id)
  name = change.over(village.name)
  if name != village.name { check_new_name(db, id, name) }
  db.villages.put(id, Village { ..village, name })
  name
}

// `seen` is the order that the editor was looking at, so one editor can't undo another's move.
export mutation reorder(user: User, edit db: State, seen: Seen<List<Text>>, order: List<Text>) {
  access.permit(user, :editing)
  current = in_order(db).map(village => village.id)
  seen.check_unchanged(current, "Someone else has just changed the villages. Try that move again.")
  if order.sorted() != current.sorted() {
    fail calls.invalid("The new order has to list each village once.")
  }

  for index, id in order {
    db.villages.put(id, Village { ..find(db, id), position: index + 1 })
  }
}

export mutation set_aside(user: User, edit db: State, id: Text, is_set_aside: Bool) {
  access.permit(user, :editing)
  db.villages.put(id, Village { ..find(db, id), is_set_aside })
}

export mutation delete(user: User, edit db: State, seen: Seen<ListedVillage>) {
  access.permit(user, :editing)
  id = seen.value.id
  seen.check_unchanged(listed(id, find(db, id)))
  if db.answers.count_by(it => it.village, id) > 0 {
    fail calls.invalid("That village has answers, so it can't be deleted. You can set it aside.")
  }

  db.villages.remove(id)
}

fn check_new_name(db: State, id: Str, name: Str) {
  claim if succeeds { is_visible(name) }
  claim if succeeds {
    every other_id: Text {
      if other_id != id and db.villages.row(other_id) is some(other) {
        look_different(name, other.name)
          and differ_beyond_case(name, other.name)
          and differ_beyond_case(other.name, name)
      }
    }
  }

  if naming.is_blank(name) { fail calls.invalid("Enter a name. That one is blank.") }
  wanted = naming.key(name)
  if in_order(db).any(other => other.id != id and naming.key(other.name) == wanted) {
    fail calls.invalid("There's already a village with that name.")
  }
}
