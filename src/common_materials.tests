import test_tabs { css }
import server/scenarios
import ./account { joined, signed_in }
import ./main { play }

test "common materials are added once, however often that's asked for" with scenarios, test_tabs {
  play(() => {
    (lead, cy) = (signed_in("lead"), joined("cy"))
    expect not cy.open_tab("/catalog").is_visible("Add common materials")
    expect cy.send(Server.common_materials.add()) fails e and e.kind is :forbidden

    tab = lead.open_tab("/")
    tab.click("Open the catalog")
    tab.click("Add common materials")
    lead.send(Server.common_materials.add())
    tab.reload()
    expect tab.count(css("tbody tr")) == 14 and tab.count(css(".fluids li")) == 4
    expect not tab.is_visible("Add common materials")
  })
}
