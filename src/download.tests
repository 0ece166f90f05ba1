import test_tabs
import server/scenarios { anonymous }
import ./account { joined, signed_in }
import ./main { play }
import ./team { Team, three_villages }
import ./villages

test "a reader can download the word list, and a visitor can't" with scenarios {
  play(() => {
    team = Team(["Au", "Ried"], ["butter"])
    team.record("Ried", "butter", "Putter")
    team.record("Au", "butter", "Ankä", note: "Rosa, 81")
    team.group("butter", "Anke", ["Ankä"])
    lines = joined("rita").get("/word-list.csv").body.replace(`"`, "").lines().map(it => Text(it))
    expect lines[0].ends_with(
      "Topic,Meaning,Standard German,Village,Spelling,Word,Asked as,Recorded in"
    )
    expect lines[1..]
      == ["Other,butter,,Au,Ankä,Anke,butter,Au", "Other,butter,,Ried,Putter,,butter,Ried"]
    expect anonymous().get("/word-list.csv").status() == 401
  })
}

test "a village's sheet has each meaning of the word list, and no answer" with scenarios {
  play(() => {
    team = three_villages()
    expect team.field_sheet("Au").starts_with("\u{feff}")
    expect csv.rows(team.field_sheet("Au"), ',') == [
      ["Village", "Meaning", "Standard German", "How to ask", "Spelling", "Note"],
      ["Au", "butter", "Butter", "What do you churn from cream?", "", ""],
      ["Au", "child", "", "", "", ""],
    ]

    team.eva.send(Server.meanings.set_aside(team.id("child"), true))
    expect csv.rows(team.field_sheet("Au"), ',').map(row => row[1]) == ["Meaning", "butter"]
  })
}

test "only the team downloads a sheet, and only of a village that's being surveyed" with scenarios {
  play(() => {
    name = each("Au", "Zürich/\"Höngg\"\r\n")
    team = Team([name], ["butter"])
    address = "/field-sheet/{team.id(name)}"
    people = [anonymous(), joined("rita"), copy team.fritz, copy team.eva, signed_in("admin")]
    expect people.map(it => it.get(address).status()) == [401, 403, 200, 200, 200]
    team.eva.send(Server.villages.set_aside(team.id(name), true))
    expect [address, "/field-sheet/none"].map(it => team.fritz.get(it).status()) == [404, 404]
  })
}

test "a village's fieldwork screen offers its sheet" with scenarios, test_tabs {
  play(() => {
    team = three_villages()
    tab = team.fritz.open_tab("/fieldwork")
    expect not tab.is_visible("Download sheet")
    tab.click("Ried: 0 of 2 answered")
    expect tab.attribute("Download sheet", "href") == "/field-sheet/{team.id("Ried")}"
  })
}
