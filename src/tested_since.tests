// Checking a mix against recent tests, through the page.
import test_tabs { BrowserTab, css }
import extra/data_table { Query }
import server/scenarios { wait }
import ../share/pairs { Pair }
import ./backlog
import ./helpers/rig { Rig, dose, on_rig }
import ./helpers/screens { enter_mix, marks_on, square }

with scenarios, test_tabs

const march = "2026-03-10"
const june = "2026-06-01"
const september = "2026-09-01"

// Ann's Check screen, with 20 of gel and 2 of lime.
fn checking(rig: Rig) -> BrowserTab {
  tab = rig.ann.open_tab("/")
  enter_mix(tab, [("Gel", "20"), ("Lime", "2")])
  tab
}

fn summary(tab: BrowserTab) -> List<Text> { tab.texts(css(".summary h2, .summary p")) }

const since_june = "Counting passes tested since Jun 1, 2026, and failures of any age."

test "a pass is old from the day after it was tested, however lately it was recorded" {
  on_rig(rig => {
    _ = rig.record(:pass, rig.gel_and_lime(20, 4), march)
    tab = checking(rig)
    expect square(tab) == ["Passed", "1 pass"]
    tab.type("Tested since", march)
    expect square(tab) == ["Passed", "1 pass"]
    tab.type("Tested since", each("2026-03-11", "2099-01-01"))
    expect square(tab) == ["Untested"]

    if each(true, false) { tab.click("Clear date") } else { tab.type("Tested since", "") }
    expect square(tab) == ["Passed", "1 pass"] and not tab.address().contains("since")
    expect summary(tab)
      == ["Every pair has passed", "Pairs can't show how three or more behave together."]
  })
}

test "a square counts only recent passes, and a higher amount can leave it just an old one" {
  on_rig(rig => {
    _ = rig.record(:pass, rig.gel_and_lime(20, 4), march)
    _ = rig.record(:pass, rig.gel_and_lime(20, 2), september)
    tab = checking(rig)
    expect square(tab) == ["Passed", "2 passes"]
    tab.type("Tested since", june)
    expect square(tab) == ["Passed", "1 pass"]
    tab.type("Amount of Lime", "3")
    expect square(tab) == ["Untested"]
    tab.click("Clear date")
    expect square(tab) == ["Passed", "1 pass"]
  })
}

test "a pair that only an old pass disputed is failed" {
  on_rig(rig => {
    _ = rig.record(:pass, rig.gel_and_lime(20, 4), march)
    _ = rig.record(:failure, rig.gel_and_lime(20, 2), september)
    tab = checking(rig)
    expect square(tab) == ["Disputed", "1 failure, 1 pass"]
    tab.type("Tested since", june)
    expect square(tab) == ["Failed", "1 failure"]
    expect summary(tab) == ["1 pair has failed", "Don't mix this as it stands.", since_june]
  })
}

test "no date lets a recent pass hide an old failure" {
  on_rig(rig => {
    _ = rig.record(:failure, rig.gel_and_lime(20, 2), march)
    _ = rig.record(:pass, rig.gel_and_lime(20, 4), september)
    tab = checking(rig)
    tab.type("Tested since", june)
    expect square(tab) == ["Disputed", "1 failure, 1 pass"]
    tab.type("Amount of Lime", "1")
    expect square(tab) == ["Untested", "Stronger mix failed"]
  })
}

test "the date lasts through a reload, a shared link and a visit to record a test" {
  on_rig(rig => {
    starch = dose(rig.add("Starch"), 3)
    jar = rig.gel_and_lime(20, 2)
    _ = rig.record(:pass, jar, september)
    _ = rig.record(:pass, Pair { ..jar, second: starch }, september)
    _ = rig.record(:pass, Pair { ..jar, first: starch }, march)
    tab = checking(rig)
    enter_mix(tab, [("Starch", "3")])
    tab.type("Tested since", june)

    tab.reload()
    for viewer in [tab, rig.cy.open_tab(tab.address())] {
      expect viewer.value("Tested since") == june
      expect marks_on(viewer) == ["Passed", "Passed", "Untested"]
      expect viewer.texts(css(".tally li")) == ["0 failed", "0 disputed", "1 untested", "2 passed"]
      expect summary(viewer)
        == ["1 pair is untested", "Nothing recent enough clears this mix yet.", since_june]
    }

    tab.click(css(".cell.untested"))
    for label in ["Record a test", "Yes, it passed", "Record test"] { tab.click(label) }
    expect tab.value("Tested since") == june and marks_on(tab) == ["Passed", "Passed", "Passed"]
    expect tab.is_visible("Every pair has passed") and tab.is_visible(since_june)
  })
}

test "the date isn't saved with a mix, and no other screen uses it" {
  on_rig(rig => {
    _ = rig.record(:pass, rig.gel_and_lime(20, 4), march)
    tab = checking(rig)
    tab.type("Tested since", june)
    tab.click("Save mix")
    tab.type("Name", "Spud")
    tab.click("Save")
    expect marks_on(tab) == ["Passed"] and not tab.is_visible(since_june)

    tab.click(each("Change", "Try a copy"))
    expect marks_on(tab) == ["Passed"] and not tab.is_visible(since_june)
    tab.click("Mixes")
    expect tab.texts(css("tbody .badge")) == ["Passed"]
    expect rig.cy.send(Server.backlog.list(Query {})).size == 0 and rig.plan().is_empty()
  })
}

const unreadable = "The “Tested since” date can't be read. Enter a whole, real date, with the year in full, or clear it."

test "a link whose date can't be read gives no answer, until that's mended or cleared" {
  set_time_limit(3m)
  on_rig(rig => {
    _ = rig.record(:pass, rig.gel_and_lime(20, 4), march)
    tab = checking(rig)
    link = tab.address()
    for bad_date in ["June", "2026-6-1", "20260-06-01", "%20", "2026-02-30"] {
      tab.visit("{link}&since={bad_date}")
      expect summary(tab) == [unreadable] and marks_on(tab).is_empty()
    }

    tab.type("Amount of Lime", "3")
    tab.reload()
    expect summary(tab) == [unreadable] and marks_on(tab).is_empty()

    if each(true, false) { tab.click("Clear date") } else { tab.type("Tested since", march) }
    expect marks_on(tab) == ["Passed"]
  })
}

test "30 February, typed key by key, isn't taken for no date or for the one before it" {
  set_time_limit(2m)
  on_rig(rig => {
    _ = rig.record(:pass, rig.gel_and_lime(20, 4), march)
    tab = rig.cy.open_tab("{checking(rig).address()}&since={each("", "2026-02-10")}")
    tab.focus("Tested since")
    for key in "02302026".chars { tab.press("{key}") }
    expect summary(tab) == [unreadable] and marks_on(tab).is_empty()
    tab.type("Amount of Lime", "3")
    expect summary(tab) == [unreadable] and marks_on(tab).is_empty()

    tab.click("Clear date")
    expect marks_on(tab) == ["Passed"] and tab.count(css("input:invalid")) == 0
  })
}

test "a short year, typed key by key, gives no answer, and no century is guessed" {
  set_time_limit(3m)
  on_rig(rig => {
    _ = rig.record(:pass, rig.gel_and_lime(20, 4), march)
    tab = rig.cy.open_tab(checking(rig).address())
    years: List<(Text, List<Text>)> = [
      ("26", []),
      ("202", []),
      ("00", []),
      ("2026", ["Untested"]),
      ("1999", ["Passed"]),
    ]
    for (year, marks) in years {
      tab.focus("Tested since")
      for key in "0601{year}".chars { tab.press("{key}") }
      expect marks_on(tab) == marks and (summary(tab) == [unreadable]) == marks.is_empty()
      tab.click("Clear date")
    }
  })
}

test "a link with a year before 1000 gives no answer" {
  on_rig(rig => {
    _ = rig.record(:pass, rig.gel_and_lime(20, 4), march)
    tab = checking(rig)
    link = tab.address()
    for short_date in ["0026-06-01", "26-06-01", "0000-06-01", "0999-12-31"] {
      tab.visit("{link}&since={short_date}")
      expect summary(tab) == [unreadable] and marks_on(tab).is_empty()
    }

    tab.visit("{link}&since=1000-01-01")
    expect marks_on(tab) == ["Passed"]
  })
}

test "while a new date's answer is on its way, the last one's grid isn't shown" {
  on_rig(rig => {
    _ = rig.record(:pass, rig.gel_and_lime(20, 4), march)
    tab = checking(rig)
    tab.set_network(:offline)
    tab.type("Tested since", june)
    expect tab.count(css(".cell")) == 0 and tab.count(css(".summary.waiting")) == 1
    tab.set_network(:ok)
    wait(1m)
    expect marks_on(tab) == ["Untested"]
  })
}

// ## A square's drawer

fn open_drawer(rig: Rig, since: Str) -> BrowserTab {
  tab = checking(rig)
  tab.type("Tested since", since)
  tab.click(css(".cell"))
  tab
}

fn listing(tab: BrowserTab) -> List<Text> {
  tab.texts(css(".reports h3, .reports a"))
    .map(it => it.replace(" lb/bbl", "").replace(" kg/m³", ""))
}

test "the drawer lists an old pass as tested before the day, and draws nothing green for it" {
  on_rig(rig => {
    _ = rig.record(:pass, rig.gel_and_lime(20, 4), march)
    on_the_day = open_drawer(rig, march)
    expect listing(on_the_day) == ["Passes that cover it", "20 + 4"]
    expect on_the_day.count(css("figure rect.passed")) == 1

    a_day_later = open_drawer(rig, "2026-03-11")
    expect listing(a_day_later) == ["Not counted: tested before Mar 11, 2026", "20 + 4"]
    expect a_day_later.count(css("figure rect.passed, figure .pass")) == 0
  })
}

test "an old test that wouldn't count anyway keeps its own reason, and an old failure counts" {
  on_rig(rig => {
    _ = rig.record(:pass, rig.gel_and_lime(20, 4), march)
    _ = rig.record(:pass, rig.gel_and_lime(40, 9), march)
    _ = rig.record(:failure, rig.gel_and_lime(30, 8), march)
    _ = rig.record(:pass, rig.gel_and_lime(20, 1), march)
    _ = rig.record(:pass, Pair { ..rig.gel_and_lime(21, 5), fluid_id: rig.brine }, march)
    _ = rig.record(:pass, rig.gel_and_lime(22, 6), march)
    rig.retire(6)
    tab = open_drawer(rig, june)
    expect listing(tab).chunks(2).map(row => row.join(": ")) == [
      "Not counted: tested before Jun 1, 2026: 20 + 4",
      "Not counted: passed, but disputed by a failure: 40 + 9",
      "Not counted: failed in a stronger mix: 30 + 8",
      "Not counted: passed with less than you plan: 20 + 1",
      "Not counted: in another base fluid: 21 + 5",
      "Not counted: retired: 22 + 6",
    ]

    _ = rig.record(:failure, rig.gel_and_lime(19, 2), march)
    wait(2s)
    expect listing(tab)[..5] == [
      "Failures that count against it",
      "19 + 2",
      "Not counted: tested before Jun 1, 2026",
      "40 + 9",
      "20 + 4",
    ]
    expect tab.count(css("figure .failure")) == 2 and tab.count(css("figure .pass")) == 0
  })
}
