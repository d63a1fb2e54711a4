# Reviews

## 8 January 2027, of 7d39b8b
I ran the built server, called it over HTTP, and used its page in Chromium with real keys and clicks. I found three bugs. All are in how typed text is read, and none is in the rules for marks.

### Bugs, worst first
Amounts are in lb/bbl, in fresh water.

**1. A two-digit year in "Tested since" lets old passes clear a mix.**
- *Input:* Record a pass of Bentonite 20 + Lime 4, tested on 10 March 2026. Check 20 + 2, and type `06/01/26` in "Tested since", meaning 1 June 2026.
- *Right answer:* Untested, or else no answer and a reason. NOTES.md says that no pair is passed by an old test, and that a half-typed date gives no answer. The form for recording a test refuses such a year, with "Enter the year in full."
- *What it did:* It took the year to be AD 26. The square is Passed, and the green summary says "Every pair has passed" and "Counting passes tested since Jun 1, 26", which reads as the date that was meant. The only signs are that the field shows `06/01/0026`, and gets a red edge, with no message, once it's left. The answer lasts through a reload and a shared link, and the link has no red edge. `06/01/202` clears the mix too.

**2. Names that differ only in a straight or a curly apostrophe count as different, which can hide a failure.**
- *Input:* Add the additive `Driller's salt`, and record a failure of it at 2 with Bentonite 20. Add `Driller’s salt`, as a phone types it or a data sheet prints it. Record a pass of that at the same amounts, and check them.
- *Right answer:* The second name is refused. NOTES.md says that names which differ only in typesetting are the same, and that people's names are compared in that way too.
- *What it did:* The catalog has both. The mix says "Every pair has passed", and its drawer doesn't list the failure. It also took `Mica "fine"` with `Mica “fine”`, `1/2" nut plug` with `½" nut plug`, and `Cl- inhibitor` with `Cl⁻ inhibitor`. And with `Pat O'Brien` in the crew, another engineer renamed themselves `Pat O’Brien`.

**3. Searching the Tests screen for a pair, written as that screen shows it, finds nothing.**
- *Input:* Record a test of Bentonite and Lime, whose row reads "Bentonite + Lime". Search Tests for `Bentonite + Lime`.
- *Right answer:* That test. It's how every screen names a pair, and the same search works on Untested and Bench. Someone could conclude that the pair has never been tested.
- *What it did:* "No results". `Bentonite Lime` finds it.

### Known gaps, for the owner to decide
README.md or NOTES.md names each of these. I tried them, and each could hurt someone.
- **A reload drops a half-typed date.** With bug 1's test and 1 June 2026, delete the month and reload. The date is gone, and the mix is clear. The address has no date by then, so a link copied from it has none either.
- **"1.200" is 1.2, even in German,** where it means twelve hundred. A pass at 2 cleared it, though "1,250" is refused for just that doubt. The grid's heading does say 1.2.
- **A lead's renaming can hide a failure, and leaves no record.** Bentonite + Lime had failed, and Bentonite + Barite had passed. After Lime became "Old lime" and Barite became "Lime", Bentonite + Lime was passed.
- **A name that's given up is free at once.** Ann Lee renamed herself, Bo took her name, and his earlier test then showed Ann Lee as its author.
- **A look-alike letter makes a twin.** `Bеntonite`, with a Cyrillic е, was added beside `Bentonite`. That would split its tests as in bug 2.
- **Strangers can stop the untested list.** With 30 crew accounts, each with 100 mixes of 20 additives, it was refused for lack of memory, even for the lead. Anyone can join. The list of mixes and the bench plan still answered.

### What held
- **Marks:** 5,700 squares agreed with a model of my own, over 6,000 tests, with and without a date, including a test's own day and the day after. So did a test's own day in Honolulu's time zone.
- **Typing:** 26 odd amounts, 30 February, a five-digit year, and odd pages, sorts and filters. Reload, Back, Cancel and other links while checking a mix, changing one or recording a test.
- **Callers:** A visitor, crew and another engineer were refused what isn't theirs. One test sent eight times at once was saved once. Of eight takes of one jar, one worked. Of two leads disabling each other at once, one stayed.
- **Restarts:** Tests and a taken jar lasted. An open grid warned of a 50 s outage, and then showed a new failure.
- **Size:** With 6,000 tests and 100 mixes of 20 additives, each list took under a second. The chart of 134 additives took 3 s to open.

## 8 January 2027, of 41d889f
The code is the same as in the review above, so its bugs still stand. I looked where it didn't: paper, phones, choosing additives, accounts, upgrades and damaged data. I used the built server, over HTTP and in Chromium, and found four more bugs. None is in the rules for marks.

### Bugs, worst first
Start from "Add common materials". Amounts are in lb/bbl, in fresh water.

**1. A printed chart loses its last columns, and the failures in them, with no warning.**
- *Input:* Add `Zinc oxide`, and `Product 15` to `Product 27`, which makes 28 additives. Record failures of Xanthan gum + Zinc oxide and of Bentonite + Zinc oxide, and a pass of Bentonite + Barite. Print the Chart screen on Letter paper, with Chromium's default settings.
- *Right answer:* Every pair, or a notice that some are left out. It's headed "The whole chart", it's styled for print, and README.md expects a catalog of a few dozen.
- *What it did:* It printed 28 rows but 26 columns, and the table ends neatly, as if it were whole. The failure of Xanthan gum + Zinc oxide is nowhere on the paper, and Bentonite's row shows only its pass. With 36 additives, ten columns are lost, or four in landscape. With 18 or 30, the chart also starts on a second sheet, which doesn't name its base fluid.

**2. Typing an additive's exact name and pressing Enter can add another product, and clear a mix that has failed.**
- *Input:* Add `Hydrated lime`. Record a failure of Bentonite 20 + Lime 2, and a pass of Bentonite 20 + Hydrated lime 2. On Check, choose the fluid. In "Add an additive", type `Bentonite`, Enter and `20`, and then `Lime`, Enter and `2`.
- *Right answer:* Lime is added, since that's its whole name, and the pair is failed.
- *What it did:* It added Hydrated lime, and said "Every pair has passed". The list, the line and the grid do name Hydrated lime, so someone who reads them can catch it. `Gel` gives Attapulgite gel in the same way.

**3. Searching for `CaCl2` doesn't find `CaCl₂`.**
- *Input:* Add `CaCl₂`, as it's pasted from a data sheet. Record a failure of it with Bentonite, and save a mix of it with Bentonite and Starch. Search for `CaCl2`, as a keyboard types it.
- *Right answer:* The additive, its test, its mix and its jar. NOTES.md gives just these two as the same name.
- *What it did:* "No results" on Tests, Catalog, Mixes, Untested and Bench, and no choice in "Add an additive" or the chart's "Show only". So it seems to be missing and never tested, yet adding `CaCl2` is refused as "already in the catalog". This isn't the earlier review's bug 3, which is about the `+`.

**4. On a narrow screen, the catalog's Remove button lies over its Correct button.**
- *Input:* As a lead, open Catalog in a window 360 to 760 px wide, and click the middle of Barite's pencil. Or, on a 390 px touch screen, tap the pencil's right side.
- *Right answer:* "Correct an additive", as at 820 px.
- *What it did:* It asked "Remove Barite?". Nothing is lost unless that's accepted.

### For the owner to decide
README.md or NOTES.md names the first three.
- **An impossible jar clears real mixes.** A pass of Glycol 100 % + Oil 100 % was recorded, and cleared 60 + 40, though no mix can be saved with such a total.
- **Only % vol counts toward a whole.** Mixes of Diesel + Ester at 600 + 100 and 100 + 600 L/m³ got one joint jar, of "210 mL + 210 mL" in a 350 mL barrel. Glycol 60 % + Diesel 600 L/m³ was saved too.
- **Making someone crew doesn't stop them clearing a pair.** A demoted engineer retired their own failure, and a disputed pair turned to passed.
- **A lead's invitations outlast them.** A lead invited a spare address as a lead, and was then disabled. The link still worked, and made a lead. People does list the invitation, but not who sent it.

### What held
- **Accounts:** Inviting a member's address, joining with an invited or a member's address, withdrawing an accepted invitation, and using a disabled person's link or a used one were all refused. A reset or a new password ended other sessions. ADMIN_EMAIL didn't promote an engineer or bring back a disabled lead.
- **Recording:** A half-filled form lasted through a reload, Back, a change to the catalog and signing in again. A double click, or a press while the server was down, saved one test. A link's `back` never led off the site.
- **Open screens:** A new failure reached an open drawer, a frozen tab, eight tabs at once, and a tab that was left open through an upgrade. Recording the only row of a last page led back to the page before.
- **Data:** What e792755 saved was the same after an upgrade, including twin names and a mix of 60 + 60 %. A kill during eight streams of tests lost none that was acknowledged. A second server on the folder, a flipped bit and a missing journal each stopped the start. So did a journal cut short after a clean stop. One cut short after a kill started with fewer tests, and the log said that it was torn.
- **Size:** The chart of 300 additives took 8 to 13 s to open. With about 300, and a script adding more while the chart was open, Chromium sometimes stalled for over a minute on a later page load. The server kept answering. I didn't find why, and didn't see it with one addition at a time, so I don't count it as a bug.
