// An answer is credited to its author's name, so nobody may take a name that someone else has.
import calls { Edit }
import tasks
import test_tabs { css, open_tab }
import server/scenarios { checkpoint, start }
import ./account { mailed_code, signed_in }
import ./main { play }
import ./people { invited }

with scenarios

fn all_names() -> List<Text> {
  signed_in("admin").send(Server.people.list()).map(it => Text(it.name)).sorted()
}

const refusal = "Someone else has that name. Choose another."

test "nobody can take Fritz's name, even once he's disabled" with test_tabs {
  set_time_limit(2m)
  play(() => {
    ((fritz, fritz_id), (flora, _)) =
      (invited("fritz", :fieldworker), invited("flora", :fieldworker))
    for (from, to) in [("fritz", "FRITZ"), ("FRITZ", "Fritz")] {
      _ = fritz.send(Server.account.rename(Edit.of(from, to)))
    }

    if each(false, true) {
      signed_in("admin").send(Server.people.set_disabled(fritz_id, true))
    }

    own = flora.open_tab("/account")
    own.type("Your name, as others see it", "fritz")
    own.click("Change name")
    expect own.is_visible(refusal)

    office = signed_in("admin").open_tab("/people")
    office.type("Their name", " Fritz")
    office.type("Their email", "other@example.com")
    office.click("Invite")
    expect office.is_visible(refusal) and all_names() == ["Admin", "Fritz", "flora"]
  })
}

test "someone who joins under a name that's taken can choose another, with the same code"
    with test_tabs {
  play(() => {
    ((_, fritz_id), tab, since) = (invited("fritz"), open_tab("/"), checkpoint())
    if each(false, true) {
      signed_in("admin").send(Server.people.set_disabled(fritz_id, true))
    }

    tab.click("Create an account")
    tab.type("Email", "other@example.com")
    tab.type("Name", "Fritz")
    tab.type("Password", "a-password")
    tab.click("Join")
    tab.type("Code", mailed_code("other", since))
    tab.click("Join")
    expect tab.is_visible(refusal) and all_names() == ["Admin", "fritz"]
    tab.type("Name", "Fritz Imhof")
    tab.click("Join")
    expect all_names() == ["Admin", "Fritz Imhof", "fritz"]
  })
}

test "an admin who's added at start-up gets a number if their name is taken" {
  play(() => {
    signed_in("admin").send(Server.people.invite("admin  2", "ann@example.com", :reader))
    for address in ["bo", "cy"] { start(["ADMIN_EMAIL={address}@example.com"]) }
    expect all_names() == ["Admin", "Admin 3", "Admin 4", "admin  2"]
  })
}

test "an invitation holds its name until it's withdrawn, and can be sent again" {
  play(() => {
    (admin, (flora, _)) = (signed_in("admin"), invited("flora"))
    for _ in 0..2 {
      admin.send(Server.people.invite("Ann", "ann@example.com", :reader))
    }

    renaming = Server.account.rename(Edit.of("flora", "A\u{200b}nn"))
    expect flora.send(renaming) fails e and e.message == refusal
    ann = admin.send(Server.people.list()).first_where(it => it.is_invited) else panic("not listed")
    admin.send(Server.people.withdraw(ann.id))
    expect flora.send(renaming) == "A\u{200b}nn"
  })
}

test "nobody goes by a blank name" {
  play(() => {
    admin = signed_in("admin")
    expect admin.send(Server.account.rename(Edit.of("Admin", "\u{200b}"))) fails e
      and e.message.contains("is blank")
    expect admin.send(Server.people.invite("\u{200b}", "ann@example.com", :reader)) fails e
      and e.message.contains("is blank")
  })
}

test "of three people who are given one name at once, two are told" {
  play(() => {
    (admin, (ann, _), (bo, _)) = (signed_in("admin"), invited("ann"), invited("bo"))
    requests = [
      ann.new_call(Server.account.rename(Edit.of("ann", "Fritz"))),
      bo.new_call(Server.account.rename(Edit.of("bo", "Fritz"))),
      admin.new_call(Server.people.invite("Fritz", "fritz@example.com", :reader)),
    ]

    simulate(only: [], () => {
      replies = tasks.map_index(3, i => requests[i].send())
      expect replies.count(reply => reply.contains(refusal)) == 2
      expect admin.send(Server.people.list()).count(it => it.name == "Fritz") == 1
    })
  })
}
