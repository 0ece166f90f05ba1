import calls { Seen }
import server/access_test { Customer }
import server/scenarios { TestClient, anonymous }
import server/two_worlds
import ../share/words
import ./account { joined, signed_in }
import ./answers { Heard, SetAside }
import ./asides
import ./main { play }
import ./people { invited }
import ./rows { Question, Wording }
import ./team { Team, confirmation, send_sheet }
import ./field_sheets
import ./villages
import ./meanings
import ./grouping
import ./boundaries
import ./word_list

// This finds each export by itself, and fails if a role can use one that isn't listed for it below.
test "each route keeps users apart" with scenarios {
  set_time_limit(5m)
  access_test.run(play, set_up_users, [
    :shared("/_calls/account/join"),
    :shared("/_calls/reset/*"),
    :shared("/_calls/answers/record"),
    :shared("/_calls/asides/*"),
    :shared("/_calls/boundaries/*"),
    :shared("/_calls/fieldwork/*"),
    :shared("/_calls/grouping/*"),
    :shared("/_calls/meanings/*"),
    :shared("/_calls/villages/*"),
    :shared("/_calls/word_list/*"),
    :shared("/word-list.csv"),
    :shared("/field-sheet/*"),
    // This only works on an empty survey, so sample.tests tries it with each role.
    :untested("/_calls/sample/load"),
  ])
}

// This plays a scene twice, changing only a secret, and fails if any route then sends an outsider
// something different.
test "only an admin can tell what a member's email address is" with scenarios {
  set_time_limit(5m)
  two_worlds.run(play, worlds => {
    (admin, (bo, _)) = (signed_in("admin"), invited("bo"))
    _ = worlds.secretly_either(
      owner: admin,
      outsiders: [bo, anonymous()],
      () => admin.post_call(Server.people.invite("Ann", "ann@example.com", :reader)),
      () => admin.post_call(Server.people.invite("Ann", "amy@example.com", :reader)),
    )
  })
}

test "nothing that a reader is sent depends on a field note" with scenarios {
  set_time_limit(5m)
  two_worlds.run(play, worlds => {
    (team, rita) = (Team(["Au", "Ried"], ["butter"]), joined("rita"))
    question = team.question("Au", "butter")
    _ = worlds.secretly_either(
      owner: team.fritz,
      outsiders: [rita, anonymous()],
      () => team.fritz.post_call(Server.answers.record(question, Heard { spelling: "Anke" })),
      () => team.fritz.post_call(Server.answers.record(question, Heard {
        spelling: "Anke",
        note: "Rosa, 81",
      })),
    )

    guess = confirmation(team.eva, "Village;Meaning;Spelling;Note\nAu;butter;Anke;Rosa, 81")
    for outsider in [copy rita, anonymous()] {
      _ = outsider.post_call(guess)
      _ = outsider.post_call(Server.word_list.notes(true))
    }
  })
}

test "nothing that a reader is sent depends on why an answer was set aside" with scenarios {
  set_time_limit(5m)
  two_worlds.run(play, worlds => {
    (team, rita) = (Team(["Au", "Ried"], ["butter"]), joined("rita"))
    id = team.record("Au", "butter", "Anke")
    _ = worlds.secretly_either(
      owner: team.eva,
      outsiders: [rita, anonymous()],
      () => team.eva.post_call(Server.asides.set_aside(id, "Wrong village")),
      () => team.eva.post_call(Server.asides.set_aside(id, "Rosa is from Ried")),
    )

    guess = Seen.of(SetAside { answer_id: id, by: "eva", reason: "Wrong village" })
    order = ["Au", "Ried"].map(name => team.id(name))
    confirming = confirmation(team.eva, "Village,Meaning,Spelling\nAu,butter,Anke")
    for outsider in [copy rita, anonymous()] {
      _ = outsider.post_call(confirming)
      _ = outsider.post_call(Server.asides.bring_back(guess))
      _ = outsider.post_call(Server.villages.reorder(Seen.of(order), order))
    }
  })
}

test "nothing that anyone else is sent depends on a sheet's file name" with scenarios {
  set_time_limit(5m)
  two_worlds.run(play, worlds => {
    (team, rita) = (Team(["Au", "Ried"], ["butter"]), joined("rita"))
    sheet = "Village,Meaning,Spelling\nAu,butter,Anke"
    _ = worlds.secretly_either(
      owner: team.fritz,
      outsiders: [rita, copy team.flora, signed_in("admin")],
      () => team.fritz.post_call(confirmation(team.fritz, sheet, "rosa.csv")),
      () => team.fritz.post_call(confirmation(team.fritz, sheet, "hans.csv")),
    )
  })
}

// These list what a role may use after `except`, so that a route that's added later is refused too.
const not_for_readers = """
  /_calls/* /field-sheet/* except /_calls/account/* /_calls/reset/* /_calls/session /_calls/sign_out
  /_calls/boundaries/* /_calls/word_list/* /word-list.csv
  """

const not_for_fieldworkers: Text =
  "{not_for_readers} /_calls/answers/* /_calls/fieldwork/* /_calls/field_sheets/* /field-sheet/*"

// This is called for each of two users, on one server.
fn set_up_users(name: Str) -> Customer {
  (reader, signed_out, admin) = (joined("reader-{name}"), joined("old-{name}"), signed_in("admin"))
  expect signed_out.post("/_calls/sign_out", "").status() == 204
  (editor, _) = invited(name, :editor)
  (leaver, leaver_id) = invited("left-{name}", :editor)
  (fieldworker, _) = invited("worker-{name}", :fieldworker)
  do_some_work(editor, name)
  Customer {
    people: [editor],
    staff: [copy admin],
    staff_only: ["/_calls/people/*"],
    refused: [
      (signed_out, "/_calls/account/me"),
      (reader, not_for_readers),
      (fieldworker, not_for_fieldworkers),
    ],
    leavers: [(leaver, admin.new_call(Server.people.set_disabled(leaver_id, true)))],
  }
}

// The test can't make up calls whose arguments have to agree, so this shows it one of each.
fn do_some_work(editor: TestClient, name: Str) {
  village_id = editor.send(Server.villages.add(name))
  meaning_id = editor.send(Server.meanings.add(Wording { gloss: name }))
  question = Seen.of(Question { village_id, village: name, meaning_id, gloss: name })
  first = editor.send(Server.answers.record(question, Heard { spelling: "{name}i" }))
  second = editor.send(Server.answers.correct(first, Heard { spelling: "{name}li" }))
  editor.send(Server.answers.set_withdrawn(second, false))
  editor.send(Server.asides.set_aside(second, "Unsure"))
  editor.send(Server.asides.bring_back(Seen.of(SetAside {
    answer_id: second,
    by: name,
    reason: "Unsure",
  })))

  grouped = words.moved(words.moved(Map(), "{name}i", name), "{name}li", name)
  editor.send(Server.grouping.regroup(meaning_id, Seen.of(words.Grouping()), grouped))
  sheet = "Village,Meaning,Spelling\n{name},{name},{name}ji"
  sheet_id = send_sheet(editor, sheet, "{name}.csv")
  editor.send(Server.field_sheets.withdraw(sheet_id))
  editor.send(Server.field_sheets.restore(sheet_id))
  neighbor_id = editor.send(Server.villages.add("Lower {name}"))
  _ = editor.send(Server.boundaries.evidence(village_id, neighbor_id))
}
