# Notes

## Open questions
- Are two single marks in a row the same as one double mark, as in `1/2''` and `1/2"`? For now they are. `′′` and `″` already counted as the same, and each is now the same as its straight form. One single mark is never the same as a double one.

## Rules that must always hold
| Who | May |
|-|-|
| A visitor | Sign in or join, and see nothing else |
| Crew, as everyone is on joining | See the chart, every test, every saved mix and the bench plan. Check a mix, and save, change and delete their own |
| A mud engineer | Also record tests, take jars and release their own, and add additives and base fluids |
| A lead engineer | Also retire anyone's test, release anyone's jar, correct the catalog, delete anyone's mix, see email addresses, invite people under a name and give out roles |

People
- Nobody is given a name that another person has, whether by renaming, an invitation, joining or a start. Invited and disabled people count, and a withdrawn invitation frees its name.
- Someone who is joining learns that a name is taken only after giving the mailed code.

Marks
- A pass covers a pair only in the same base fluid, and only if neither planned amount is higher than in that one test. Two passes are never added together.
- A failure always counts against a plan in its base fluid, unless it was a strictly *stronger* mix: at least as much of both additives, and more of one. So a failure at 20 + 4 counts against 20 + 4, 25 + 5 and 21 + 1, but not against 20 + 3, whose square says "Stronger mix failed".
- A pass is *disputed* while a standing failure counts against that pass's own amounts, whichever came first.
- Where a failure counts against a pair, it's **disputed** if any pass covers it, and otherwise **failed**. Where none does, it's **passed** if an undisputed pass covers it, and otherwise **untested**.
- A pair is only ever shown as passed on the strength of a test whose own jar is marked passed.
- A failure that counts is never hidden by a pass, however many there are and whenever they were recorded. Recording a test retires no other.
- More tests never clear a failed or disputed pair. Raising an amount never gets rid of a failure, and never turns a pair to passed.
- Every pair in a mix is in its grid, and a mix is only called clear if every pair has passed.
- A printed chart or grid leaves out no square.
- A retired test counts for nothing.
- With a "Tested since" date, no pair is shown as passed on the strength of an *old* test, which is one that was tested before that day, whenever it was recorded. An old pass covers nothing.
- A failure never gets too old. Whatever the date, it counts against a plan, disputes a pass and flags a weaker mix, so a date never clears a failed or disputed pair.
- With no date, a test's age affects no mark. Setting one changes no test, saved mix or jar.

Tests
- Only an engineer records a test, and only in their own name.
- A test is of two different additives from the catalog, in a base fluid from the catalog, and isn't dated in the future.
- No new test has a year before 1000, or two percentages that total over 100.
- Nobody edits or deletes a test.
- Only its author or a lead engineer retires a test. The test stays on record, with who retired it and why, and that's never undone.

Catalog and mixes
- An additive's unit never changes, so its amounts can always be compared.
- No additive is given another's name, and nor is a base fluid.
- Typing an additive's whole name and pressing Enter never adds a different one.
- Only a lead engineer renames or removes an additive or a base fluid, since a new name could hide a failure. Nothing that a test, a saved mix or a taken jar uses is removed.
- Only its owner changes a saved mix. Only they or a lead engineer delete it.
- No mix is saved or changed with percentages that total over 100.

The bench plan
- If every jar on the plan that serves a mix were recorded as a pass, no saved mix would have an untested pair.
- No jar is offered for taking if it serves no mix, or if a standing failure counts against it.
- A jar has one taker at most, and taking or releasing it changes no mark.
- Only an engineer or a lead takes a jar, in their own name, and holds up to 50.
- A taken jar keeps its amounts. Its taking ends just when its taker or a lead releases it, when anyone records a test of exactly that jar, or when its taker is disabled or becomes crew. An ended taking never comes back.

## Other rules that a user would notice
- The brief's "anyone" is anyone with an account. Anyone who can reach the server and receive mail can make one, and there's no cap on the whole crew's mixes.
- There may be several lead engineers, since a lead can make others.
- An amount is above 0 and at most 10,000, with up to three decimals. A percentage is at most 100.
- An amount can be typed with a decimal comma, unless that could be taken for thousands, as in 1,250.
- A mix has 2 to 20 additives, each once. Each person can have up to 100 saved mixes.
- A mix whose percentages total over 100 can still be checked. One that an earlier release saved stays, and keeps its place on the untested list and the bench plan, but can't even be renamed until they're brought down. Only amounts in % vol go toward the total, in a mix or a test.
- A saved mix keeps its amounts, and not its marks, which always come from the tests as they are now.
- A change to a mix is refused if the mix has been changed on another screen since Change was pressed, even after a reload. It can then be saved as a new mix.
- Where no failure counts against a plan, its square counts only undisputed passes, and its drawer lists the disputed ones that cover it as not counted. Where one does, every covering pass is counted. The whole chart counts every standing test.
- The chart and a mix's grid print in numbered parts, each of which fits on Letter or A4 either way up, and names its base fluid, rows and columns. A part of the chart has up to 14 rows and 14 columns, and one of a grid has up to 7 and 5, or fewer if names are long. "Show only" narrows the print as it does the screen. While a square's drawer is open, that's printed instead.
- The drawing of amounts shows a disputed pass as an amber dot, and shades nothing green for it.
- Tests don't expire. A test's date isn't in the future if it has begun anywhere on Earth.
- Only the Check screen has "Tested since". The date is kept in its address and not with a mix, and may be in the future. One that can't be read, or whose year is before 1000, gives no summary and no grid, and the screen asks for a whole date with the year in full. No century is guessed. That goes for one that's half typed too, which isn't kept in the address, so a reload blanks it.
- With a date, the summary names it, and a square's counts and drawing leave out old passes. The drawer lists one as "tested before" only if it would otherwise count, and any other keeps its own reason. A disputed pair whose covering passes are all old is failed.
- A test that an earlier release saved with a year before 1000, or with over 100 %, stays, and counts until it's retired.
- An author can still retire their own test after they've stopped being an engineer.
- Leads are trusted with the catalog. Renaming a material leaves no record, and a test shows its materials' present names.
- Names in the catalog are the same if they differ only in case, in the kind or number of spaces, in the kind of hyphen, in straight, curly or prime marks, in invisible characters or in typesetting, as CaCl₂ and CaCl2, ½ and 1/2, and Cl⁻ and Cl- do. 1½ is the same as 1 1/2, and not 11/2. Twins that are already saved stay, each with its own tests, so a lead should rename one.
- In "Add an additive" and the chart's "Show only", an additive whose whole name is typed, compared in that way, is listed first, and Enter chooses it. If it's already chosen, Enter alone chooses no other, though the arrows or a click can. Among twins the exact spelling wins, and then one that differs only in case or in spaces at its ends.
- People's names are compared in the same way. Anyone can respell their own, and people who already share one keep it. One who leaves it can't have it back while the other has it.
- A test shows its author's present name, and a name that someone gives up is free at once.
- A joining that's refused for its name can be sent again with another name and the same code. A refused invitation sends no mail, and leaves any earlier link to that address working.
- A lead who is added at startup gets the first free name of "Lead engineer", "Lead engineer 2", and so on.

The bench plan
- A *need* is an untested pair of a saved mix, and needs with the same base fluid and two additives form a group. A jar *serves* each mix whose need in its group it covers.
- A group gets one *joint jar*, with the highest amount of each additive among its needs. That isn't used if a standing failure counts against it, if its amounts are two percentages that total over 100, or if a saved mix has that pair passed, in that fluid, with more of either additive. The group then gets a jar for each need that no stronger need covers, and equal needs share one. A weaker passed mix never splits a group, though the joint jar's failure could dispute the pass behind it.
- The needs that a taken jar covers leave their group, so no free jar serves them. Two taken jars can serve the same need. While a taken jar covers no need, or a standing failure counts against it, it serves nothing and says "No longer needed". It still counts toward its taker's 50.
- Jars that serve the most mixes come first. Ties go by the additives' names, then the fluid's, and then the lower amounts, with the first additive's deciding. Names go in the catalog's order, so case doesn't matter and "Gel 2" is before "Gel 10". A jar's additives are in that order too, and its mixes are oldest first. The plan can't be sorted another way.
- A jar shows what to measure for a 350 mL lab barrel, rounded up to 0.001. One lb/bbl is 1 g, one kg/m³ is 0.35 g, one L/m³ is 0.35 mL, one % vol is 3.5 mL, and one gal/bbl is 350/42 mL.
- Searching, filtering and paging change no jar. A search reads what the untested list's does: a jar's additives, amounts, base fluid and mixes, and not its taker.
- Taking is refused, with the reason, if someone has that jar or it's no longer on the plan. Everyone sees a taker's present name, and when they took it.
- A release is refused if the jar has been taken anew since it was shown, and does nothing if the jar is already free. A lead is asked before releasing someone else's.
- Any engineer can record any jar, whoever has it, unless its percentages total over 100. Only an older mix over 100 % puts such a jar on the plan. It can be taken and released, and stays until that mix is brought down or deleted.
- The untested list keeps every row, taken or not, and its heading counts those rows.
