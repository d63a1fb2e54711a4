import test_tabs { css }
import server/scenarios
import ./account { joined, signed_in }
import ./main { play }

test "an engineer can fill an empty catalog with common materials, once" with scenarios, test_tabs {
  play(() => {
    (lead, cy) = (signed_in("lead"), joined("cy"))
    expect not cy.open_tab("/catalog").is_visible("Add common materials")
    expect cy.send(Server.common_materials.add()) fails e and e.kind is :forbidden

    tab = lead.open_tab("/")
    tab.click("Open the catalog")
    tab.click("Add common materials")
    expect lead.send(Server.common_materials.add()) fails e
      and e.message == "Fresh water is already in the catalog."
    expect tab.count(css("tbody tr")) == 14 and tab.count(css(".fluids li")) == 4
    expect not tab.is_visible("Add common materials")
  })
}
