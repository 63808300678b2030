import test_tabs
import server/scenarios { anonymous }
import ./account { joined }
import ./main { play }

with scenarios

test "a new club has no cast, and a visitor can't ask for it" with test_tabs {
  play(() => {
    expect joined("ann").open_tab("/cast").is_visible("Nobody is on the list yet.")
    expect anonymous().send(Server.cast.list()) fails e and e.kind is :signed_out
  })
}
