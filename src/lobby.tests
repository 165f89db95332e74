import server/scenarios { anonymous }
import ./account { joined }
import ./main { play }

with scenarios

test "each game gets a code of its own, and a visitor can't open one" {
  play(() => {
    ann = joined("ann")
    (first, second) = (ann.send(Server.lobby.open()), ann.send(Server.lobby.open()))
    expect first.size == 6 and first != second
    expect anonymous().send(Server.lobby.open()) fails e and e.kind is :signed_out
  })
}
