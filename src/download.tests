import server/scenarios { anonymous }
import ./account { joined }
import ./main { play }
import ./team { Team }

test "a reader can download the word list, and a visitor can't" with scenarios {
  play(() => {
    team = Team(["Au", "Ried"], ["butter"])
    team.record("Ried", "butter", "Putter")
    team.record("Au", "butter", "Ankä", note: "Rosa, 81")
    team.group("butter", "Anke", ["Ankä"])
    expect joined("rita").get("/word-list.csv").body.replace(`"`, "").lines()[1..]
      == ["Other,butter,,Au,Ankä,Anke", "Other,butter,,Ried,Putter,"]
    expect anonymous().get("/word-list.csv").status() == 401
  })
}
