import test_tabs
import server/scenarios { anonymous }
import ./account { joined }
import ./main { play }

test "the catalog starts empty, and a visitor can't read it" with scenarios, test_tabs {
  play(() => {
    expect joined("ann").open_tab("/catalog").is_visible("There are no additives yet.")
    expect anonymous().send(Server.catalog.list()) fails e and e.kind is :signed_out
  })
}
