import server/scenarios
import ./account { signed_in }
import ./grouping
import ./main { play }
import ./people { invited }
import ./roles { Role }
import ./villages

test "only an editor can load the sample" with scenarios {
  play(() => {
    for role in [Role.reader, :fieldworker] {
      expect invited(role.name, role).0.send(Server.sample.load()) fails e and e.kind is :forbidden
    }

    invited("eva", :editor).0.send(Server.sample.load())
  })
}

test "the sample loads into an empty survey, and no other" with scenarios {
  play(() => {
    admin = signed_in("admin")
    admin.send(Server.sample.load())
    expect admin.send(Server.sample.load()) fails e and e.message.contains("empty survey")
    expect admin.send(Server.villages.list()).size == 10
    piles = admin.send(Server.grouping.piles())
    expect piles.size == 28 and piles.sum(pile => pile.ungrouped_count) == 10
  })
}
