# The Additive Mixing Chart

This web app is a drilling crew's shared record of which fluid additives get along. Mud engineers record bench tests, each of two additives in a base fluid. Anyone with an account can then enter a mix, and see a grid in which each pair of its additives has one of four marks.

| Mark | What it means |
|-|-|
| **Passed** | A test in the same base fluid passed with at least as much of both additives, and no failure counts against the pair or against that test. |
| **Failed** | A failure counts against the pair, and no test passed with as much of both. |
| **Disputed** | A failure counts against the pair, though another test passed with as much of both. |
| **Untested** | No test speaks for these amounts in this base fluid, or only a disputed pass does. That doesn't make them safe. |

A failure counts against a pair in the same base fluid, unless it was a stronger mix, with as much of both additives and more of one. It counts until its author or a lead engineer retires it.

The crew can also save mixes, list their untested pairs, share out the jars that would test them, and print a chart of the whole catalog. NOTES.md has the full rules, and says who may do what.

## Start it and check a mix
You need Stet, and Node 22.15 or later. Run this in the project's folder:

    ADMIN_EMAIL=you@example.com ADMIN_PASSWORD=a-long-password stet run --watch

1. Open the address that it prints, and sign in with those details. You're now the lead engineer.
2. Go to **Catalog**, and press **Add common materials**.
3. Go to **Tests**, and press **Record a test**. Choose Fresh water, 25 of Bentonite and 4 of Lime. Choose **Yes, it passed**, and press **Record test**.
4. In the same way, record 20 of Bentonite and 3 of Starch, but choose **No, it failed**.
5. Go to **Check**, and choose Fresh water. Add 20 of Bentonite, 2 of Lime and 4 of Starch.

The summary says "1 pair has failed". Bentonite + Lime is passed, Bentonite + Starch is failed, and Lime + Starch is untested.

Now press the failed square to see the test behind it, and press **Record a test** there. Change the amounts to 25 of Bentonite and 5 of Starch, and record a pass. The summary says "1 pair is disputed", because a later pass never hides a failure.

You can invite engineers under **People**. While you run it this way, mail is printed and not sent.

## What's proved and what's only tested
To check both, run `stet prove --thorough` and then `stet test --thorough --scripts`. The tests also need Python 3.9 and Chromium.

The brief's promises are proved, for any tests and amounts:
- **A pass covers a pair only in the same base fluid, and at amounts no higher than those tested.**
- **A failure that counts is never hidden by a later pass.** Higher amounts don't clear it either, and nor does a "Tested since" date, which only leaves out older passes.
- **Only its author or a lead retires a test,** and no test is ever edited, deleted or brought back.
- **The grid that the server sends has every pair of the mix,** with the mark that all the saved tests give it. The mix takes the mark of its worst pair, and a square's drawer is sent every test of its two additives.
- **Untested pairs stay visible.** The untested list has every untested pair of every saved mix, and no other pair, and loses none between its pages.

These are proved too:
- Every change that the server makes keeps the rules in src/state_rules.stet, which are also checked as it's saved. They say who may change tests, mixes, taken jars, people's names and the catalog. They also refuse a repeated name, a test that's dated in the future or before the year 1000, and percentages that total over 100.
- If every jar on the bench plan were recorded as a pass, no saved mix would have an untested pair. No jar is offered if it serves no mix or a failure counts against it, and a jar has one taker at most.
- The list of mixes has each mix's true counts of marks, and the whole chart has each pair's true counts of tests.
- The amount to measure for a lab barrel is the exact one, rounded up to 0.001.

These are only tested:
- The page is tested to ask for the right thing and to show what it gets. That includes reading amounts and dates from a field or a link, choosing an additive by name, drawing a pair's tests, and printing. Some steps inside the last three are proved, but none of them is from end to end.
- Telling whether two names are the same is tested. A product that got into the catalog twice would have its tests split, so one entry could pass while the other had failed.
- Which rows a search finds, and the order of each list, are tested.
- Which jars the bench plan chooses, and that an engineer can take any free one, are tested against a plain model.
- Signing in, giving out roles, and keeping email addresses from all but leads are tested. So is being able to change a mix or the catalog when that's allowed.
- Opening what an earlier release saved is tested.

The proofs take Stet's store on trust. They cover calls that return, and don't rule out a panic or a lack of memory, which would fail that one call.

## Known limits
These are bugs that still stand:
- Searching the lists for `CaCl2` misses `CaCl₂`, and searching Tests for `Bentonite + Lime` finds nothing, though `Bentonite Lime` works.
- In a window of 760 px or less, the catalog's Remove button lies over its Correct button.
- A reload drops a half-typed "Tested since" date, so older passes count again.
- A lead's invitations still work after that lead is disabled.

These could mislead someone:
- Amounts in L/m³ and gal/bbl don't count toward 100 %. Only those in % vol do.
- A point in an amount is always a decimal point, whatever the browser's language. So "1.200" is 1.2, and never twelve hundred.
- Renaming leaves no record. A lead who gives one additive another's old name can hide a failure, and a person can take a name that someone else has given up.
- Some names that look alike still count as different. They may differ in an accent, in a letter from another alphabet, in O and 0 or l and 1, or in signs such as `×` and `x`, `'` and `"`, or `´` and `'`. They may also leave out a space, a hyphen or an apostrophe, as `PACLV` does, or write a number another way, as `0.5` and `1/2` do.
- Printing has only been tried in Chromium.

It slows down as it grows:
- Mixes, Untested and Bench check every saved mix each time. With mixes of 20 additives, that took about 50 ms for 100 mixes and 2,000 tests, and 2 to 4 s for 500 and 20,000. A chart of 300 additives took about 10 s to open.
- Anyone who can reach the server and receive mail can join, and there's no cap on the whole crew's mixes. At about 500,000 different untested pairs, which 28 accounts can save, the untested list fails for everyone until a lead deletes some mixes. To close joining, set `anyone_may_join` to false in share/joining.stet, and a lead then invites each person.

## Putting it online
Stet's pages are experimental.

For a hosting service, run `stet release --verify --target x86_64-linux-gnu` and then `stet deploy docker`, which adds a Dockerfile and out/backup. Ship everything in out/, and give it these settings. `stet doc DEPLOY BACKUPS` has the rest.
- HOST=0.0.0.0 serves other machines, and PORT is 8080 by default. HOSTS lists the names that people call it by, separated by commas, such as notes.example.com or a router's nas.lan or nas.fritz.box. The server refuses any other, apart from an address or a local name such as localhost.
- STET_BEHIND_PROXY=https says that a proxy in front of it handles TLS. With no proxy, as on a local network, set it to `none`. Passwords and cookies then travel unencrypted.
- DATA is the folder that it saves in, which has to be on a disk that lasts. After the first start, set DATA_THERE=1, so that it won't start empty if that disk is missing. Back it up with `out/backup --from FOLDER --to NEW_FOLDER`, and never with cp. A release from before the Bench screen won't start while any jar is taken, so release them all before going back to one.
- ADMIN_EMAIL and ADMIN_PASSWORD add a lead engineer, without whom nobody can be made an engineer. Use an address that's yours, since its mail can reset the password. If no lead can sign in, a new address adds another. Any lead can demote or disable the others.
- SMTP is the mail relay's HOST:PORT, and SMTP_LOGIN is user:password@HOST if it needs a login. MAIL_FROM is the sender's address, and SITE_URL is where a mail's links lead.

## Reading the code
share/ has the rules that both sides use, starting at marks.stet. src/ is the server, starting at state.stet and access.stet. site/ is the page, and site/src/app.stet lists its screens.

A *mix* is a base fluid and its additives, and a *jar* is two additives to test together. The *plan* is the Bench screen's list of jars, which src/planning.stet chooses. Four older names have to stay, since they're in the addresses or the arguments of the server's calls:

| Name | What it means |
|-|-|
| src/backlog.stet | It serves the Untested screen. |
| src/bench.stet | It records, retires and reads tests. The Bench screen is served by src/bench_plan.stet. |
| src/bench_log.stet | It serves the Tests screen. |
| `plan`, as an argument or a field of `Recipe` | It holds a mix. A saved mix has that name on disk too. |

The page uses Stet's look, data table, combobox, dialogs, menus, tabs, toasts, tooltips and icons. The two grids of pairs don't use the data table, since they have headings on both axes, and sorting or paging would break them. People is the starter's list. A test's additives are chosen in plain selects, which suit a phone and a catalog of a few dozen.
