import tasks
import test_tabs { css }
import server/scenarios { TestClient }
import ./main { play }
import ./people { invited }

with scenarios

fn names_in_order(editor: TestClient) -> List<Text> {
  editor.send(Server.villages.list()).map(village => Text(village.name))
}

test "an editor adds villages in order, but none twice" with test_tabs {
  play(() => {
    tab = invited("eva", :editor).0.open_tab("/villages")
    expect tab.is_visible("There are no villages yet.")
    for name in ["Zälg", "Au", " ZÄLG"] {
      tab.type("New village", name)
      tab.click("Add village")
    }

    expect tab.is_visible("There's already a village with that name.")
    expect tab.texts(css(".village-name")) == ["Zälg", "Au"]
  })
}

test "an editor moves, renames, sets aside and deletes villages" with test_tabs {
  set_time_limit(2m)
  play(() => {
    (eva, _) = invited("eva", :editor)
    for name in ["Au", "Ried", "Matt"] { _ = eva.send(Server.villages.add(name)) }
    tab = eva.open_tab("/villages")
    tab.click("Move Au")
    tab.press("arrowdown")
    tab.press("enter")
    expect names_in_order(eva) == ["Ried", "Au", "Matt"]

    tab.click("Change Au")
    tab.click("Rename")
    tab.type("Name", "Ried")
    tab.click("Save")
    expect tab.is_visible("There's already a village with that name.")
    tab.type("Name", "Oberau")
    tab.click("Save")
    tab.click("Change Matt")
    tab.click("Set aside")
    expect tab.texts(css(".set-aside .village-name")) == ["Matt"]

    tab.click("Change Ried")
    tab.click("Delete")
    tab.click("Delete village")
    expect tab.texts(css(".village-name")) == ["Oberau", "Matt"]
  })
}

test "a move is refused if it would undo another editor's, or lose or repeat a village" {
  play(() => {
    (eva, _) = invited("eva", :editor)
    ids = ["Au", "Ried", "Matt"].map(name => eva.send(Server.villages.add(name)))
    [au, ried, matt] = ids else panic("three were added")
    bad_orders: List<List<Text>> = [[au, ried], [au, au, matt], [au, ried, matt, "other"]]
    for order in bad_orders {
      expect eva.send(Server.villages.reorder(Seen.of(ids), order)) fails e
        and e.message.contains("each village once")
    }

    eva.send(Server.villages.reorder(Seen.of(ids), [matt, au, ried]))
    expect eva.send(Server.villages.reorder(Seen.of(ids), [ried, au, matt])) fails e
      and e.message.contains("Someone else")
    expect names_in_order(eva) == ["Matt", "Au", "Ried"]
  })
}

test "a village's name can change its case, and is free again once the village is deleted" {
  play(() => {
    (eva, _) = invited("eva", :editor)
    ids = ["au", "Ried", "Matt"].map(name => eva.send(Server.villages.add(name)))
    _ = eva.send(Server.villages.rename(ids[0], Edit.of("au", "Au")))
    for village in eva.send(Server.villages.list())[..2] {
      eva.send(Server.villages.delete(Seen.of(village)))
    }

    _ = eva.send(Server.villages.add("Au"))
    expect names_in_order(eva) == ["Matt", "Au"]
  })
}

test "of two editors who add the same village at once, the second is told" {
  play(() => {
    editors = ["eva", "emil"].map(name => invited(name, :editor).0)
    simulate(only: [], () => {
      names = ["Zälg", "za\u{0308}lg"]
      replies = tasks.map_index(2, i => editors[i].post_call(Server.villages.add(names[i])))
      expect replies.count(reply => reply.contains("already a village")) == 1
      winner = replies.find_where(reply => reply.status() == 200) else panic("nobody won")
      expect names_in_order(editors[0]) == [Text(names[winner])]
    })
  })
}

test "a village isn't deleted if it has been renamed since the editor saw it" {
  play(() => {
    (eva, _) = invited("eva", :editor)
    id = eva.send(Server.villages.add("Au"))
    seen = Seen.of(eva.send(Server.villages.list())[0])
    _ = eva.send(Server.villages.rename(id, Edit.of("Au", "Ried")))
    expect eva.send(Server.villages.delete(seen)) fails e and e.code == "changed_elsewhere"
    expect names_in_order(eva) == ["Ried"]
  })
}
