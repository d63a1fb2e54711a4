# The Additive Mixing Chart

A drilling crew's shared record of which fluid additives get along. Mud engineers record bench tests of two additives in a base fluid. Anyone with an account can enter a planned mix, and see each of its pairs marked passed, failed, disputed or untested, with the tests behind the mark. Mixes can be saved, their untested pairs make a to-do list for the bench, and a chart shows the whole catalog at once. NOTES.md has the rules, and who may do what.

## Starting it
With Stet, and Node 22.15 or later:

    ADMIN_EMAIL=you@example.com ADMIN_PASSWORD=a-long-password stet run --watch

Open the address that it prints, and sign in with those details, as the lead engineer. Fill the catalog, where "Add common materials" is a quick way, and invite engineers under People. Mail is printed, and not sent. The server also starts with no settings, but then has no lead, so nobody can be made an engineer.

To check it, run `stet prove --thorough` and `stet test --thorough --scripts`. The tests also need Python 3.9 and Chromium.

## What's proved
About marks, for any tests and amounts (share/mark_claims.stet, share/plans.stet and src/checking.stet):
- A pair is passed just when a pass in the same base fluid had at least as much of both additives, and no relevant failure stands. The other three marks are just as NOTES.md defines them. No saved test is missed, and a retired one counts for nothing.
- More tests never clear a failed or disputed pair, and nor do higher amounts. Repeating a jar whose failure stands is always marked failed or disputed.
- Every pair of a mix gets a mark, and the mix as a whole is passed only if they all are.

About every change that the server can make (src/state_rules.stet), taking Stet's store on trust:
- Only its author or a lead retires a test. A test is never edited, deleted or brought back.
- Only an engineer records a test, in their own name, and of two additives and a base fluid that are in the catalog then.
- Only an engineer adds to the catalog, only a lead corrects it, and a unit never changes.
- Only its owner changes a saved mix, and only they or a lead delete it.

## What isn't
Checked at every change, but not proved: names in the catalog are unique, a saved mix uses only what's in the catalog, and nothing in use is removed from it.

Only tested: that people can do what they're allowed to, and that what they enter is what's saved or checked; all that the page shows, including the counts, the lists of tests, the drawing of amounts, the whole chart and the untested list; the limits on dates and mixes; accounts; and that visitors see nothing and only leads see email addresses. Everyone who is signed in may read the whole chart, so no table is private.

The lists of saved mixes and untested pairs check every saved mix each time. That took about 60 ms for 100 mixes of 20 additives and 2,000 tests, and 2 s for 500 and 20,000.

## Reading it
share/ has the rules that both sides use, starting at marks.stet. src/ is the server, starting at state.stet and access.stet. site/ is the page, with its screens listed in site/src/app.stet.

The page uses Stet's look, data table, combobox, dialogs, menus, tabs, toasts, tooltips and icons. The two grids of pairs don't use the data table, since they have headings on both axes, and sorting or paging would break them. People is the starter's list. A test's additives are chosen in plain selects, which suit a phone and a catalog of a few dozen.

## Putting it online
Stet's pages are experimental.

For a hosting service, run `stet release --verify --target x86_64-linux-gnu` and then `stet deploy docker`, which adds a Dockerfile and out/backup. Ship everything in out/, and give it these settings. `stet doc DEPLOY BACKUPS` has the rest.
- HOST=0.0.0.0 serves other machines, and PORT is 8080 by default. HOSTS lists the names that people call it by, separated by commas, such as notes.example.com or a router's nas.lan or nas.fritz.box. The server refuses any other, apart from an address or a local name such as localhost.
- STET_BEHIND_PROXY=https says that a proxy in front of it handles TLS. With no proxy, as on a local network, set it to `none`. Passwords and cookies then travel unencrypted.
- DATA is the folder that it saves in, which has to be on a disk that lasts. After the first start, set DATA_THERE=1, so that it won't start empty if that disk is missing. Back it up with `out/backup --from FOLDER --to NEW_FOLDER`, and never with cp.
- ADMIN_EMAIL and ADMIN_PASSWORD add a lead engineer. Use an address that's yours, since its mail can reset the password. If no lead can sign in, a new address adds another. Any lead can demote or disable the others.
- SMTP is the mail relay's HOST:PORT, and SMTP_LOGIN is user:password@HOST if it needs a login. MAIL_FROM is the sender's address, and SITE_URL is where a mail's links lead.
