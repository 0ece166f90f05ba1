import test_tabs { BrowserTab, css }
import server/scenarios
import ./main { play }
import ./people { invited }

with scenarios

fn add_by_form(tab: BrowserTab, gloss: Str, topic: Str) {
  tab.click("Add a meaning")
  tab.type(css("dialog input[autofocus]"), gloss)
  tab.type(css("dialog select"), topic)
  tab.click("Save")
}

test "an editor adds, rewords, sets aside and deletes meanings" with test_tabs {
  play(() => {
    tab = invited("eva", :editor).0.open_tab("/questionnaire")
    expect tab.is_visible("There are no meanings yet.")
    add_by_form(tab, "ant", "Animals")
    add_by_form(tab, "onion", "Food and kitchen")
    add_by_form(tab, "butter", "Food and kitchen")
    expect tab.texts(css(".gloss")) == ["onion", "butter", "ant"]

    tab.click("Change ant")
    tab.click("Reword")
    tab.type(css("dialog input[autofocus]"), "Butter")
    tab.click("Save")
    expect tab.is_visible("That meaning is already in the questionnaire.")
    tab.type(css("dialog input[autofocus]"), "wood ant")
    tab.click("Save")

    tab.click("Change onion")
    tab.click("Set aside")
    tab.click("Change butter")
    tab.click("Delete")
    tab.click("Delete meaning")
    expect tab.texts(css(".gloss")) == ["onion", "wood ant"]
    expect tab.texts(css(".gloss.muted")) == ["onion"]
  })
}

test "a rewording doesn't overwrite another editor's" {
  play(() => {
    (eva, _) = invited("eva", :editor)
    first = Wording { gloss: "ant" }
    id = eva.send(Server.meanings.add(first))
    _ = eva.send(Server.meanings.reword(id, Edit.of(first, Wording { gloss: "wood ant" })))
    expect eva.send(Server.meanings.reword(id, Edit.of(first, Wording {
      gloss: "red ant",
    }))) fails e and e.code == "changed_elsewhere"
  })
}

test "a meaning can be reworded under its own name, and a stale screen then can't delete it" {
  play(() => {
    (eva, _) = invited("eva", :editor)
    (first, second) = (Wording { gloss: "ant" }, Wording { gloss: "Ant", german: "Ameise" })
    id = eva.send(Server.meanings.add(first))
    seen = Seen.of(eva.send(Server.meanings.list())[0])
    _ = eva.send(Server.meanings.reword(id, Edit.of(first, second)))
    expect eva.send(Server.meanings.delete(seen)) fails e and e.code == "changed_elsewhere"
    expect eva.send(Server.meanings.list()).map(it => it.wording) == [second]
  })
}
