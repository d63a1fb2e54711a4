# Reviews

## 8 January 2027, of 7d39b8b
I ran the built server, called it over HTTP, and used its page in Chromium with real keys and clicks. I found three bugs. All are in how typed text is read, and none is in the rules for marks.

### Bugs, worst first
Amounts are in lb/bbl, in fresh water.

**1. A two-digit year in "Tested since" lets old passes clear a mix.**
- *Input:* Record a pass of Bentonite 20 + Lime 4, tested on 10 March 2026. Check 20 + 2, and type `06/01/26` in "Tested since", meaning 1 June 2026.
- *Right answer:* Untested, or else no answer and a reason. NOTES.md says that no pair is passed by an old test, and that a half-typed date gives no answer. The form for recording a test refuses such a year, with "Enter the year in full."
- *What it did:* It took the year to be AD 26. The square is Passed, and the green summary says "Every pair has passed" and "Counting passes tested since Jun 1, 26", which reads as the date that was meant. The only signs are that the field shows `06/01/0026`, and gets a red edge, with no message, once it's left. The answer lasts through a reload and a shared link, and the link has no red edge. `06/01/202` clears the mix too.

**2. Names that differ only in a straight or a curly apostrophe count as different, which can hide a failure.**
- *Input:* Add the additive `Driller's salt`, and record a failure of it at 2 with Bentonite 20. Add `Driller’s salt`, as a phone types it or a data sheet prints it. Record a pass of that at the same amounts, and check them.
- *Right answer:* The second name is refused. NOTES.md says that names which differ only in typesetting are the same, and that people's names are compared in that way too.
- *What it did:* The catalog has both. The mix says "Every pair has passed", and its drawer doesn't list the failure. It also took `Mica "fine"` with `Mica “fine”`, `1/2" nut plug` with `½" nut plug`, and `Cl- inhibitor` with `Cl⁻ inhibitor`. And with `Pat O'Brien` in the crew, another engineer renamed themselves `Pat O’Brien`.

**3. Searching the Tests screen for a pair, written as that screen shows it, finds nothing.**
- *Input:* Record a test of Bentonite and Lime, whose row reads "Bentonite + Lime". Search Tests for `Bentonite + Lime`.
- *Right answer:* That test. It's how every screen names a pair, and the same search works on Untested and Bench. Someone could conclude that the pair has never been tested.
- *What it did:* "No results". `Bentonite Lime` finds it.

### Known gaps, for the owner to decide
README.md or NOTES.md names each of these. I tried them, and each could hurt someone.
- **A reload drops a half-typed date.** With bug 1's test and 1 June 2026, delete the month and reload. The date is gone, and the mix is clear. The address has no date by then, so a link copied from it has none either.
- **"1.200" is 1.2, even in German,** where it means twelve hundred. A pass at 2 cleared it, though "1,250" is refused for just that doubt. The grid's heading does say 1.2.
- **A lead's renaming can hide a failure, and leaves no record.** Bentonite + Lime had failed, and Bentonite + Barite had passed. After Lime became "Old lime" and Barite became "Lime", Bentonite + Lime was passed.
- **A name that's given up is free at once.** Ann Lee renamed herself, Bo took her name, and his earlier test then showed Ann Lee as its author.
- **A look-alike letter makes a twin.** `Bеntonite`, with a Cyrillic е, was added beside `Bentonite`. That would split its tests as in bug 2.
- **Strangers can stop the untested list.** With 30 crew accounts, each with 100 mixes of 20 additives, it was refused for lack of memory, even for the lead. Anyone can join. The list of mixes and the bench plan still answered.

### What held
- **Marks:** 5,700 squares agreed with a model of my own, over 6,000 tests, with and without a date, including a test's own day and the day after. So did a test's own day in Honolulu's time zone.
- **Typing:** 26 odd amounts, 30 February, a five-digit year, and odd pages, sorts and filters. Reload, Back, Cancel and other links while checking a mix, changing one or recording a test.
- **Callers:** A visitor, crew and another engineer were refused what isn't theirs. One test sent eight times at once was saved once. Of eight takes of one jar, one worked. Of two leads disabling each other at once, one stayed.
- **Restarts:** Tests and a taken jar lasted. An open grid warned of a 50 s outage, and then showed a new failure.
- **Size:** With 6,000 tests and 100 mixes of 20 additives, each list took under a second. The chart of 134 additives took 3 s to open.
