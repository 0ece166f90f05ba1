import server/scenarios { anonymous }
import ./account { joined }
import ./main { play }
import ./team { Team }

test "a reader can download the word list, and a visitor can't" with scenarios {
  play(() => {
    team = Team(["Au", "Ried"], ["butter"])
    team.record("Ried", "butter", "Putter")
    team.record("Au", "butter", "Ankä", note: "Rosa, 81")
    team.group("butter", "Anke", ["Ankä"])
    lines = joined("rita").get("/word-list.csv").body.replace(`"`, "").lines().map(it => Text(it))
    expect lines[0].ends_with(
      "Topic,Meaning,Standard German,Village,Spelling,Word,Asked as,Recorded in"
    )
    expect lines[1..]
      == ["Other,butter,,Au,Ankä,Anke,butter,Au", "Other,butter,,Ried,Putter,,butter,Ried"]
    expect anonymous().get("/word-list.csv").status() == 401
  })
}
