// old_survey/ is the data folder of a scene, as the release of January 2027 saved it. That release
// accepted these look-alikes and blanks, where ~ is a zero-width space:
//
//   people     Admin, eva, Fritz (fritz@example.com), Fritz (flora@example.com)
//   villages   Au, Ried, Au~, ~
//   meanings   butter, apple core, apple  core, ~
//   butter     "Anke" in Au is the word Anke. In Ried, "Ankä" is Anke~ and "Putter" is ~.
//   apple core "~" in Au isn't grouped.
import calls { Edit, Seen }
import test_tabs { css }
import server/scenarios { day, kill, move_clock, start, wait }
import ./account { signed_in }
import ./answers
import ./grouping
import ./main { play_on }
import ./meanings
import ./people
import ./team { Team, findings, send_sheet }
import ./villages
import ./word_list
import ./fieldwork
import ./rows { Wording }

with scenarios

const state_0: [u8] = embed "old_survey/state.0"
const state_1: [u8] = embed "old_survey/state.1"

fn play_old_survey(scene: fn(edit Team)) {
  play_on([("data/state.0", state_0), ("data/state.1", state_1)], () => {
    // Every scene uses the same idempotency keys, so the saved ones have to expire first.
    move_clock(day * 30)
    wait(1m)
    var team = Team { eva: signed_in("eva"), fritz: signed_in("fritz"), flora: signed_in("flora") }
    for it in team.eva.send(Server.villages.list()) { team.ids[it.name] = it.id }
    for it in team.eva.send(Server.meanings.list()) {
      _ = team.ids.get_or_insert(it.wording.gloss, it.id)
    }

    scene(edit team)
  })
}

test "an old survey opens with its twins and its blanks" with test_tabs {
  play_old_survey(team => {
    kill()
    start([])
    list = team.eva.send(Server.word_list.whole())
    expect list.places.map(it => it.name) == ["Au", "Ried", "Au\u{200b}", "\u{200b}"]
    expect list.lines.map(it => it.wording.gloss)
      == ["butter", "apple core", "apple  core", "\u{200b}"]
    expect signed_in("admin").send(Server.people.list()).count(it => it.name == "Fritz") == 2

    tab = team.eva.open_tab("/words")
    expect tab.count(css(".gloss")) == 4
    expect tab.texts(css(".spelling")) == ["Anke", "Ankä", "Putter", "(\u{200b})"]
  })
}

test "both of an old survey's namesakes can record answers, and save their name or change it" {
  play_old_survey(team => {
    flora = team.flora
    for person in [copy team.fritz, copy flora] {
      _ = person.send(Server.account.rename(Edit.of("Fritz", "Fritz")))
      team.record("Au\u{200b}", "apple  core", "Bütschgi", by: person)
    }

    _ = flora.send(Server.account.rename(Edit.of("Fritz", "Flora")))
    answers = flora.send(Server.word_list.one(team.id("apple  core"))).stops[2].answers
    expect answers.map(it => it.answer.author) == ["Fritz", "Flora"]
  })
}

test "an old survey's twin or blank meaning can be changed, whether or not it keeps its name" {
  play_old_survey(team => {
    meaning = copy team.eva.send(Server.meanings.list())[each(1, 2, 3)]
    wording = Wording { gloss: each(meaning.wording.gloss, "pear core"), german: "Kerngehäuse" }
    team.set_wording(meaning.wording.gloss, wording)
    team.eva.send(Server.meanings.set_aside(meaning.id, true))
    team.add_meaning(Wording { gloss: "ant" })
    expect team.eva.send(Server.meanings.list()).count(it => it.wording == wording) == 1
  })
}

test "an old survey's twin or blank village can be moved and renamed" {
  play_old_survey(team => {
    ids = team.eva.send(Server.villages.list()).map(it => it.id)
    team.eva.send(Server.villages.reorder(Seen.of(ids), ids.reversed()))
    team.add_village("Matt")
    for (name, next) in [("Au\u{200b}", "Berg"), ("\u{200b}", "See")] {
      team.rename(name, name)
      team.rename(name, next)
    }

    expect team.eva.send(Server.villages.list()).map(it => it.name)
      == ["See", "Berg", "Ried", "Au", "Matt"]
  })
}

test "an old survey's twin or blank word takes more spellings, and can be merged" {
  play_old_survey(team => {
    team.record("Au", "butter", "Aichu")
    team.group("butter", each("Anke", "Anke\u{200b}", "\u{200b}", "Aichu"), ["Aichu"])
    team.group("butter", "Anke", ["Ankä", "Aichu"])
    team.group("butter", "Butter", ["Putter"])
    grouping = team.eva.send(Server.grouping.board(team.id("butter"))).grouping
    expect grouping.values() == ["Anke", "Anke", "Anke", "Butter"]
  })
}

test "an old survey's blank spelling can be made a word of its own" with test_tabs {
  play_old_survey(team => {
    tab = team.eva.open_tab("/grouping/{team.id("apple core")}")
    tab.click(css(".slip [aria-haspopup]"))
    tab.click("A word of its own")
    expect team.eva.send(Server.grouping.board(team.id("apple core"))).grouping.has("\u{200b}")
  })
}

test "renaming an old survey's word can't merge it with its twin, or blank it" with test_tabs {
  play_old_survey(team => {
    tab = team.eva.open_tab("/grouping/{team.id("butter")}")
    tab.click(css("[aria-label='Change the word Anke']"))
    tab.click("Rename")
    (name, refusal) = each(("Anke\u{200b}", "Another word has that name"), ("\u{ad}", "is blank"))
    tab.type("Name", name)
    tab.click("Save")
    expect tab.has_text(css("dialog"), refusal)
  })
}

test "an old survey's twin can't be given another name that's just as like the other's" {
  play_old_survey(team => {
    expect team.reword("apple  core", "Apple  core") fails e and e.message.contains("already in")
    expect team.group("butter", "Anke\u{ad}", ["Ankä"]) fails e and e.message.contains("same name")
  })
}

test "an editor sets an old survey's blank answer aside, which opens its gap" with test_tabs {
  play_old_survey(team => {
    tab = team.eva.open_tab("/words/{team.id("apple core")}")
    expect tab.count(css(".no-answer")) == 3
    tab.click(css(".answer button"))
    tab.type("Reason", "Nothing was written")
    tab.click("Save")
    expect tab.count(css(".no-answer")) == 4
    gaps = team.fritz.send(Server.fieldwork.agenda(team.id("Au"), 1)).questions
    expect gaps.any(it => it.question.gloss == "apple core")
  })
}

test "a sheet's row goes to an old survey's twin only by its exact name" {
  play_old_survey(team => {
    sheet = "Village,Meaning,Spelling\nRied,apple core,Bätzi\nRied,apple  core,Gröibschi"
    expect findings(team.fritz, "{sheet}\nRied,Apple core,Bätzi\nau,butter,Anke\n,butter,Anke")[2..]
      == [
        (4, :problem([:twin_meanings])),
        (5, :problem([:twin_villages])),
        (6, :problem([:unknown_village])),
      ]
    send_sheet(team.fritz, sheet)
    expect team.fritz.send(Server.answers.mine())[..2].map(it => it.asked.meaning_id)
      == [team.id("apple  core"), team.id("apple core")]
  })
}
