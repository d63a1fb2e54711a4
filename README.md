# The Additive Mixing Chart

A drilling crew's shared record of which fluid additives get along. Mud engineers record bench tests of two additives in a base fluid. Anyone with an account can enter a planned mix, and see each of its pairs marked passed, failed, disputed or untested, with the tests behind the mark. A "Tested since" date leaves out older passes, though never a failure. Mixes can be saved, their untested pairs are listed, and a chart shows the whole catalog at once. The Bench screen turns those pairs into a shorter plan of jars to mix, and an engineer can take a jar so that nobody else mixes it. NOTES.md has the rules, and who may do what.

In an amount, a point is always a decimal point, whatever the browser's language. So "1.200" is 1.2, and never twelve hundred.

A second name for one product would split its tests, so a name that reads the same as another is refused. NOTES.md says which do. These look-alikes still count as different:
- Letters from another alphabet, such as a Cyrillic е for a Latin e, and O and 0, or l, I and 1.
- A letter with an accent and one without.
- A single mark and a double one, as in `1/2'` and `1/2"`.
- A backtick, an acute accent (`´`) or an angle mark (`‹` or `«`) in place of a quotation mark.
- Other signs that only look alike, such as `×` and `x`, `°` and `º`, or `·` and `•`.
- A space, a hyphen or an apostrophe that's left out, as in `PAC LV`, `PAC-LV` and `PACLV`, and a number that's written another way, as in `0.5` and `1/2`.

## Starting it
With Stet, and Node 22.15 or later:

    ADMIN_EMAIL=you@example.com ADMIN_PASSWORD=a-long-password stet run --watch

Open the address that it prints, and sign in with those details, as the lead engineer. Fill the catalog, where "Add common materials" is a quick way, and invite engineers under People. Mail is printed, and not sent. The server also starts with no settings, but then has no lead, so nobody can be made an engineer.

To check it, run `stet prove --thorough` and `stet test --thorough --scripts`. The tests also need Python 3.9 and Chromium.

## What's proved
The proofs take Stet's store on trust. They cover calls that return, and don't rule out a panic or a lack of memory, which would fail that one call.

Several rules below rest on three jobs that are only tested.
- **Reading what's typed or in a link.** The proofs start from the amounts and the date as the page read them.
- **Telling whether two names are the same** (catalog_names.tests, in share/ and in src/). A product that gets into the catalog twice has its tests split, so one entry can pass while the other has failed.
- **Telling whether a row has the words searched for.** REVIEWS.md has two bugs in that which still stand: `CaCl2` doesn't find `CaCl₂`, and on the Tests screen, `Bentonite + Lime` finds nothing.

A test *stands* until it's retired. A pass is *old* if it was tested before the "Tested since" date. A *jar* is two additives, at given amounts, in a base fluid. NOTES.md says when a failure *counts against* one. A lead counts as an engineer.

About marks, for any tests and amounts (share/mark_claims.stet and share/plans.stet):
- A pair is passed just when a pass in the same base fluid had at least as much of both additives, and no failure counts against the pair or against that pass. The other three marks are as NOTES.md defines them.
- A retired test or an old pass counts for nothing.
- A pair is only passed on the strength of a test whose own jar is marked passed.
- Neither more tests nor higher amounts clear a failed or disputed pair. Higher amounts never turn a pair to passed.
- A pair at just the amounts of a standing failure, in its base fluid, is always failed or disputed.
- A mix takes the mark of its worst pair: failed, then disputed, then untested. It's passed only if they all are.

About every change that the server can make (src/state_rules.stet). These are checked at each change too:
- Only its author or a lead retires a test. A test is never edited, deleted or brought back.
- Only an engineer records a test, in their own name. It's of two different additives, and isn't dated in the future.
- No new test has a year before 1000, or two percentages that total over 100. One that an earlier release saved may.
- Only an engineer adds to the catalog, only a lead corrects it, and a unit never changes.
- No additive is given another's name, and nor is a base fluid.
- All that a test or a saved mix uses is in the catalog and stays there. No single percentage in a test or a mix is over 100.
- A saved mix has 2 to 20 additives, each once, and nobody saves more than 100. Only its owner changes it, and only they or a lead delete it.
- No mix is saved or changed with percentages that total over 100. One that an earlier release saved may have more.
- Only a lead changes someone else's name, and nobody is given a name that another person has.
- Only an engineer takes a jar, in their own name, and nobody has more than 50. A jar has one taker at most, and keeps its amounts while it's taken. Its additives and base fluid stay in the catalog.
- Recording a test of exactly a taken jar always frees it. Otherwise only its taker or a lead can free it.

The server won't start on saved tests, mixes or taken jars that break the rules about materials, single amounts, future dates, a mix's additives or a jar's one taker. It's proved that the saved data then stays valid (src/validity.stet), which the rules below rely on.

About what the server answers (src/mix_claims.stet, and the claims on each export):
- The grid of a planned or saved mix has just one square for each pair. Its mark, and its counts of passes and failures, are those that all the saved tests give it. A check is refused only if the mix hasn't 2 to 20 different additives, uses something that isn't in the catalog, or has a single percentage over 100. A date before the year 1000 is refused before that, by its type.
- Given a "Tested since" date, the server's grid counts only passes that were tested on or after it, so no pair is passed by an old test. No date removes a failure from a square, clears a failed or disputed pair, or turns a pair to passed (src/checking.stet). Checking only reads, so it changes no test, mix or jar.
- With no date, a test's age counts for nothing. A saved mix's grid, the list of mixes, the untested list and the bench plan never have one.
- The list of mixes has every saved mix, with how many pairs have each mark, and its worst pair's mark.
- The untested list has every untested pair of every saved mix, with that mix's name, and no other pair. However it's searched, filtered or sorted, its pages together have just the matching rows, and none is lost between pages.
- A square's drawer is sent every test of its two additives, with its saved fluid, amounts, outcome and date, and whether it's retired.
- The whole chart has every pair with a standing test in that base fluid, with its counts of passes and failures.
- Recording a test, retiring one and saving a new mix are refused only if the rules forbid it, and save what was sent.
- Recording or retiring a test leaves every other test as it was, so a pass can't retire a failure. Saving, changing or deleting a mix touches no other mix.

About the bench plan (src/plan_claims.stet, and the claims in src/bench_plan.stet, src/takings.stet and src/people.stet):
- If every jar that serves a mix were recorded as a pass, no saved mix would have an untested pair. An older mix of over 100 % can need a jar of over 100 %, though, and that can't be recorded.
- Each untested pair of each saved mix is covered by a jar that's listed as serving that mix. A jar is listed as serving a mix only if it covers an untested pair of a mix with that name, and no failure counts against the jar.
- No jar is offered, or can be taken, if it serves no mix or a standing failure counts against it. Which jars the plan chooses is only tested, and so is that their amounts are no higher than the mixes need.
- A search, a filter or a page changes no jar's amounts or mixes. The pages together have just the matching jars, and none is lost between pages. That no jar is listed twice is only tested.
- Taking or releasing a jar changes no test, mix or mark, and takes or frees no other jar. Recording a test frees no jar but its own.
- Disabling someone, or making them crew, frees all their jars and nobody else's. Enabling them, or giving them another role, frees none.

About the page's logic (offers.stet, paper.stet, sketch.stet, lab_barrel.stet and plot_claims.stet, in site/src/):
- When what's typed is an additive's whole name, the one that's offered to Enter has that name, and the exact spelling if any has it. None is offered only if an additive of that name is already chosen. That the two fields then act on the offer is only tested (src/picking.tests).
- When a table is split for printing, each row meets each column in some part. Leaving out a grid's empty half, drawing the parts and fitting them on paper are only tested, by src/printing.tests and by test/printing.py, which reads real sheets back. Only Chromium has been tried.
- A mix that's being entered is complete only once each of its lines has an amount, and no line is then left out of it.
- The number to measure for a lab barrel is the exact one, rounded up to 0.001. Whether it's labeled g or mL is only tested.
- The drawing of amounts shades each point with the mark that the drawn tests give those amounts. A point that's level with a test, or straight above or below one, may be shaded otherwise, because of rounding. Even there, it's only green if those amounts have passed, and it's red or amber if a failure counts. Leaving retired tests, other fluids and old passes out of the drawing is only tested.

## What isn't
These are only tested too:
- The markup, so that each screen asks for the right thing and shows what it gets. That includes keeping the mix and the date in the address, telling which of a drawer's tests are old, and turning the drawing's areas into rectangles, which src/drawing.tests compares with the marks.
- That people can change and delete mixes and edit the catalog when they're allowed to, and that those edits save what was typed.
- The untested list's order, that it names no mix that doesn't need the pair, and that it and the whole chart repeat no pair. src/model.tests compares those, the grids with and without a date, and the list of mixes with a plain model, after each step of a generated shift.
- When a group gets its joint jar and when it's split, that no free jar serves what a taken one does, that every taken jar is listed, and the plan's order. src/plain_plan.tests is a plain model of those, which is compared in those shifts and on crowded groups.
- That the plan is always answered, that an engineer can take any free jar on it and no other, that a release is allowed when it should be but spares a later taking, and that a take which races a demotion leaves no taking.
- The rest of each reply, such as people's names, notes and other dates, searching, filtering and sorting the log, and reading the search, filter and page number of the untested list and the bench plan.
- That someone who is joining hears of a taken name only with their code, that a refused invitation isn't mailed, and that people who already share a name work as before.
- That a mix which an earlier release saved with over 100 % still opens, and can be brought down or deleted.
- That twins, and tests with a short year or over 100 %, which an earlier release saved, still open with the same marks (src/earlier_data.tests).
- Accounts, that only a lead gives out roles, that visitors can only sign in, join or reset a password, and that only leads see email addresses. src/access.tests finds every export for the last two. Everyone who is signed in may read the whole chart, so no table is private.

The lists of saved mixes and untested pairs check every saved mix each time. With mixes of 20 additives, that took about 50 ms for 100 mixes and 2,000 tests, and 2 to 4 s for 500 and 20,000, depending on how long the tests' notes were. The bench plan checks them all too, and took 10 to 20% longer than the untested list with 100 mixes, and as long with 500. In a catalog so large that no two mixes shared a pair, it took 60 ms to that list's 25. Taking a jar plans only its own group, in about 5 ms. The untested list is sent a page at a time, but is worked out whole, and is refused for lack of memory at about 500,000 different untested pairs. That's 28 accounts full of such mixes, and the list then fails for everyone until a lead deletes some. Joining is open, and the defense is to close it: set `anyone_may_join` to false in share/joining.stet, and a lead then invites each person.

## Reading it
share/ has the rules that both sides use, starting at marks.stet. src/ is the server, starting at state.stet and access.stet, and planning.stet chooses the jars. site/ is the page, with its screens listed in site/src/app.stet.

The page uses Stet's look, data table, combobox, dialogs, menus, tabs, toasts, tooltips and icons. The two grids of pairs don't use the data table, since they have headings on both axes, and sorting or paging would break them. People is the starter's list. A test's additives are chosen in plain selects, which suit a phone and a catalog of a few dozen.

## Putting it online
Stet's pages are experimental.

For a hosting service, run `stet release --verify --target x86_64-linux-gnu` and then `stet deploy docker`, which adds a Dockerfile and out/backup. Ship everything in out/, and give it these settings. `stet doc DEPLOY BACKUPS` has the rest.
- HOST=0.0.0.0 serves other machines, and PORT is 8080 by default. HOSTS lists the names that people call it by, separated by commas, such as notes.example.com or a router's nas.lan or nas.fritz.box. The server refuses any other, apart from an address or a local name such as localhost.
- STET_BEHIND_PROXY=https says that a proxy in front of it handles TLS. With no proxy, as on a local network, set it to `none`. Passwords and cookies then travel unencrypted.
- DATA is the folder that it saves in, which has to be on a disk that lasts. After the first start, set DATA_THERE=1, so that it won't start empty if that disk is missing. Back it up with `out/backup --from FOLDER --to NEW_FOLDER`, and never with cp. A release from before the Bench screen won't start while any jar is taken, so release them all before going back to one.
- ADMIN_EMAIL and ADMIN_PASSWORD add a lead engineer. Use an address that's yours, since its mail can reset the password. If no lead can sign in, a new address adds another. Any lead can demote or disable the others.
- SMTP is the mail relay's HOST:PORT, and SMTP_LOGIN is user:password@HOST if it needs a login. MAIL_FROM is the sender's address, and SITE_URL is where a mail's links lead.
