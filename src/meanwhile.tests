// An open screen follows the rest of the team. These tests have them make each kind of change while
// someone is halfway through their own.
import calls { Seen }
import test_tabs { css }
import server/scenarios { wait }
import ../share/words { Grouping }
import ./answers
import ./grouping
import ./main { play }
import ./meanings
import ./rows { Wording }
import ./team { Team }
import ./villages

with scenarios, test_tabs

// The board has the words Anke and Butter in that order, and Schmalz isn't grouped.
fn two_words() -> Team {
  team = Team(["Alp", "Berg", "Ried"], ["butter"])
  for (village, spelling) in [("Berg", "Anke"), ("Ried", "Putter"), ("Ried", "Schmalz")] {
    team.record(village, "butter", spelling)
  }

  team.group("butter", "Anke", ["Anke"])
  team.group("butter", "Butter", ["Putter"])
  team
}

fn grouping_of(team: Team) -> Grouping {
  team.eva.send(Server.grouping.board(team.id("butter"))).grouping
}

fn village_ids(team: Team) -> List<Text> { team.eva.send(Server.villages.list()).map(it => it.id) }

// Each of these moves a word's box on the board.
table Change      | changes_grouping: Bool | changes_villages: Bool {
  answer_upstream | false                  | false
  withdrawal      | false                  | false
  reversed_valley | false                  | true
  new_word        | true                   | false
}

// Makes the change, and waits for the open screens to hear of it.
fn make(team: Team, change: Change) {
  match change {
    :answer_upstream => team.record("Alp", "butter", "Putter")
    :withdrawal => {
      oldest = team.fritz.send(Server.answers.mine()).last() else panic("no answers")
      team.fritz.send(Server.answers.set_withdrawn(oldest.id, true))
    }
    :reversed_valley => {
      ids = village_ids(team)
      team.eva.send(Server.villages.reorder(Seen.of(ids), ids.reversed()))
    }
    :new_word => {
      team.record("Alp", "butter", "Aichu")
      team.group("butter", "Aichu", ["Aichu"])
    }
  }

  wait(3s)
}

// ## Holding a row

test "a slip lands in the word where it was put, unless the spellings have been regrouped" {
  set_time_limit(5m)
  play(() => {
    (team, change) = (two_words(), each(Change.all))
    (presses, word) = each((1, "Anke"), (2, "Butter"))
    tab = team.eva.open_tab("/grouping/{team.id("butter")}")
    tab.click("Move Schmalz")
    for _ in 0..presses { tab.press("arrowdown") }
    make(team, change)
    var expected = grouping_of(team)
    if not change.changes_grouping { expected["Schmalz"] = word }
    tab.press("enter")
    expect grouping_of(team) == expected
    expect tab.has_text(css("body"), "regrouped meanwhile") == change.changes_grouping

    // The board has caught up, and no longer looks as it did.
    expect tab.texts(css("h2 .word-chip"))
      == team.eva.open_tab(tab.address()).texts(css("h2 .word-chip"))
  })
}

test "a village lands between the two where it was put, unless the villages have been moved" {
  set_time_limit(5m)
  play(() => {
    (team, change) = (two_words(), each(Change.all))
    tab = team.eva.open_tab("/villages")
    tab.click("Move Berg")
    tab.press("arrowdown")
    make(team, change)
    tab.press("enter")
    expected: List<Text> = if change.changes_villages {
      ["Ried", "Berg", "Alp"]
    } else {
      ["Alp", "Ried", "Berg"]
    }

    expect village_ids(team) == expected.map(name => team.id(name))
    expect tab.texts(css(".village-name")) == expected
    expect tab.has_text(css("body"), "Try that move again") == change.changes_villages
  })
}

// ## Filling in a form

const spelling_field = "Spelling, as you heard it"

// Each form that's opened from a row, with its screen and the clicks that open it.
table RowForm  | screen: Str           | opener: Str                | item: Str {
  answer       | "/words/ID"           | "Record in Alp"            | ""
  correction   | "/fieldwork/notebook" | "Change Schmalz in Ried"   | "Correct"
  reason       | "/words/ID"           | "Set aside Putter in Ried" | ""
  word_name    | "/grouping/ID"        | "Change the word Butter"   | "Rename"
  village_name | "/villages"           | "Change Alp"               | "Rename"
  wording      | "/questionnaire"      | "Change butter"            | "Reword"
}

fn saved_texts(team: Team, form: RowForm) -> List<Text> {
  match form {
    :answer | :correction =>
      team.fritz.send(Server.answers.mine()).map(it => Text(it.heard.spelling))
    :reason => team.fritz.send(Server.answers.mine()).filter_map(it => it.set_aside?.reason)
    :word_name => grouping_of(team).values().map(word => Text(word))
    :village_name => team.eva.send(Server.villages.list()).map(it => Text(it.name))
    :wording => team.eva.send(Server.meanings.list()).map(it => Text(it.wording.gloss))
  }
}

test "a form stays open and can be saved, wherever its row has moved to" {
  set_time_limit(5m)
  play(() => {
    var team = two_words()
    (form, field) = (each(RowForm.all), css("dialog input[autofocus]"))
    person = if form is :answer | :correction { copy team.fritz } else { copy team.eva }
    tab = person.open_tab(form.screen.replace("ID", team.id("butter")))
    tab.click(form.opener)
    if form.item != "" { tab.click(form.item) }
    tab.type(field, "Typed")
    for change in Change.all {
      make(team, change)
      expect tab.is_visible("Save") and tab.is_focused(field)
    }

    // These fill the first page of the questionnaire and of the notebook.
    for n in 0..25 {
      team.add_meaning(Wording { gloss: "dish {n}", topic: :food })
      team.record("Berg", "butter", "Anke")
    }

    wait(3s)
    expect tab.is_visible("Save") and tab.is_focused(field)
    tab.click("Save")
    expect saved_texts(team, form).has("Typed") and not tab.is_visible("Save")
  })
}

test "a form doesn't undo what another editor has done to its own row" {
  set_time_limit(2m)
  play(() => {
    var team = two_words()
    form = each(RowForm.word_name, :village_name, :wording)
    tab = team.eva.open_tab(form.screen.replace("ID", team.id("butter")))
    tab.click(form.opener)
    tab.click(form.item)
    tab.type(css("dialog input[autofocus]"), "Typed")
    team.group("butter", "Theirs", ["Putter"])
    team.rename("Alp", "Theirs")
    team.reword("butter", "Theirs")
    wait(3s)
    tab.click("Save")
    expect saved_texts(team, form).has("Theirs")
    notice = if form is :word_name {
      "Someone else has just renamed"
    } else {
      "This changed to “Theirs”"
    }

    expect tab.has_text(css("dialog"), notice)
    expect tab.value(css("dialog input[autofocus]")) == "Typed"
  })
}

// Where the form was opened, and what has become of that since.
type Origin = meaning_screen | listed_gap | filled_gap | gap_on_a_later_page

test "an answer is saved under its question's new names, once the fieldworker has been shown them" {
  set_time_limit(5m)
  play(() => {
    var team = Team(["Au"], ["ant"])
    origin = each(Origin.all)
    is_gap = origin is not :meaning_screen
    tab = team.fritz.open_tab(if is_gap { "/fieldwork" } else { "/words/{team.id("ant")}" })
    tab.click(if is_gap { "Record ant in Au" } else { "Record in Au" })
    tab.type(spelling_field, "Ameisi")
    if origin is :filled_gap { team.record("Au", "ant", "Ambeissi") }
    if origin is :gap_on_a_later_page {
      for n in 0..20 {
        team.add_meaning(Wording { gloss: "dish {n}", topic: :food })
      }
    }

    (village, gloss) = each(("Oberau", "ant"), ("Au", "wood ant"))
    team.rename("Au", village)
    team.reword("ant", gloss)
    wait(3s)
    earlier = team.fritz.send(Server.answers.mine())
    tab.click("Save")
    expect team.fritz.send(Server.answers.mine()) == earlier
    expect tab.texts(css("dialog h2")) == ["“{gloss}” in {village}"]
    tab.click("Save")
    [saved, ..] = team.fritz.send(Server.answers.mine()) else panic("not saved")
    expect saved.heard.spelling == "Ameisi"
      and saved.asked.village == village
      and saved.asked.gloss == gloss
  })
}
