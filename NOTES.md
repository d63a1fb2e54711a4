# Notes

## Rules that must always hold
| Who | May |
|-|-|
| A visitor | Sign in or join, and see nothing else |
| Crew, as everyone is on joining | See the chart, every test, every saved mix and the bench plan. Check a mix, and save, change and delete their own |
| A mud engineer | Also record tests and take jars in their own name, release their own jars, and add additives and base fluids |
| A lead engineer | Also retire anyone's test, release anyone's jar, rename or remove a material, delete anyone's mix, see email addresses, invite people under a name and give out roles |

### Marks
- A pass *covers* a pair only in the same base fluid, and only if neither planned amount is higher than in that one test. Two passes are never added together.
- A failure *counts against* every pair of its two additives in its base fluid, unless it was a strictly *stronger* mix: at least as much of both, and more of one. So a failure at 20 + 4 counts against 20 + 4, 25 + 5 and 21 + 1, but not against 20 + 3, whose square says "Stronger mix failed".
- A pass is *disputed* while a failure counts against that pass's own amounts, whichever came first.
- Where a failure counts against a pair, it's **disputed** if any pass covers it, and otherwise **failed**. Where none does, it's **passed** if an undisputed pass covers it, and otherwise **untested**.
- A pair is only ever shown as passed on the strength of a test whose own jar is marked passed.
- Neither more tests nor higher amounts clear a failed or disputed pair, and higher amounts never turn a pair to passed.
- A retired test counts for nothing.
- A test's age counts only under a "Tested since" date, which changes nothing that's saved. A pass that was tested before that day is then *old*, whenever it was recorded, and covers nothing. A failure never gets old, so a date never clears a failed or disputed pair.
- Every pair in a mix is in its grid, and a mix is only called clear if every pair has passed. A printed chart or grid leaves out no square.

### Tests and the catalog
- A test is of two different additives from the catalog, in a base fluid from the catalog.
- Nobody edits or deletes a test, and recording one retires no other. Only its author or a lead retires it. It then stays on record, with who retired it and why, and that's never undone.
- An additive's unit never changes, and nothing that a test, a saved mix or a taken jar uses is removed from the catalog.

### Names, dates and percentages
- No additive, base fluid or person is given the name of another. For people, that goes for renaming, inviting, joining and starting the server, and invited and disabled people count.
- Someone who is joining learns that a name is taken only after giving the mailed code.
- Typing an additive's whole name and pressing Enter never adds a different one.
- No test is dated on a day that hasn't begun anywhere on Earth. No new test, and no "Tested since" date, has a year before 1000.
- No amount in % vol is over 100. No test is recorded, and no mix is saved or changed, if those amounts total over 100, though such a mix can be checked.

### The bench plan
- If every jar on the plan that serves a mix were recorded as a pass, no saved mix would have an untested pair.
- No jar is offered for taking if it serves no mix, or if a failure counts against it.
- A jar has one taker at most, and nobody has more than 50 jars. Taking or releasing one changes no mark.
- A taken jar keeps its amounts. Its taking ends just when its taker or a lead releases it, when anyone records a test of exactly that jar, or when its taker is disabled or becomes crew. An ended taking never comes back.

## Other rules that a user would notice

### People
- The brief's "anyone" is anyone with an account, and there may be several leads.
- An author can still retire their own test after they've stopped being an engineer.
- A joining that's refused for its name can be sent again with another name and the same code. A refused invitation sends no mail, and leaves any earlier link to that address working.
- A lead who is added at startup gets the first free name of "Lead engineer", "Lead engineer 2", and so on.

### Names
- Two names are the same if they differ only in case, in the kind or number of spaces, in the kind of hyphen, in straight, curly or prime marks, in invisible characters or in typesetting, as CaCl₂ and CaCl2, ½ and 1/2, and Cl⁻ and Cl- do. Two single marks count as one double, so `1/2''` is `1/2"`. `1½` is `1 1/2`, and not `11/2`.
- Anyone can respell their own name. A withdrawn invitation frees its name. Tests and taken jars show the present names of their people and materials.
- In "Add an additive" and the chart's "Show only", an additive whose whole name is typed is listed first, and Enter chooses it. If it's already chosen, Enter alone chooses no other, though the arrows or a click can.

### Amounts and mixes
- An amount is above 0 and at most 10,000, with up to three decimals. It can be typed with a decimal comma, unless that could be taken for thousands, as in 1,250.
- A mix has 2 to 20 additives, each once. Each person can have up to 100 saved mixes.
- A saved mix keeps its amounts, and not its marks, which always come from the tests as they are now.
- A change to a mix is refused if the mix has been changed on another screen since Change was pressed, even after a reload. It can then be saved as a new mix.

### Squares and printing
- Where no failure counts against a pair, its square counts only undisputed passes, and its drawer lists the disputed ones that cover it as not counted. Where one does, every covering pass is counted. The whole chart counts every test that isn't retired.
- The drawing of amounts shows a disputed pass as an amber dot, and shades nothing green for it.
- The chart and a mix's grid print in numbered parts, each of which fits on Letter or A4 either way up, and names its base fluid, rows and columns. A part of the chart has up to 14 rows and 14 columns, and one of a grid has up to 7 and 5, or fewer if names are long. "Show only" narrows the print as it does the screen. While a square's drawer is open, that's printed instead.

### "Tested since"
- Only the Check screen has this date. It's kept in the address and not with a mix, and may be in the future.
- A date that's half typed, can't be read or has a short year gives no summary and no grid, and the screen asks for a whole date with the year in full. No century is guessed.
- The summary names the date, and a square's counts and drawing leave out old passes. The drawer lists one as "tested before" only if it would otherwise count, and any other keeps its own reason.

### Choosing and taking jars
- A *need* is an untested pair of a saved mix, and needs with the same base fluid and two additives form a group. A jar *serves* each mix whose need in its group it covers.
- A group gets one *joint jar*, with the highest amount of each additive among its needs. That isn't used if a failure counts against it, if its percentages total over 100, or if a saved mix has that pair passed, in that fluid, with more of either additive. The group then gets a jar for each need that no stronger need covers, and equal needs share one. A weaker passed mix never splits a group, though the joint jar's failure could dispute the pass behind it.
- The needs that a taken jar covers leave their group, so no free jar serves them, but they stay on the untested list. Two taken jars can serve the same need. While a taken jar covers no need, or a failure counts against it, it serves nothing and says "No longer needed". It still counts toward its taker's 50.
- Jars that serve the most mixes come first. Ties go by the additives' names, then the fluid's, and then the lower amounts, with the first additive's deciding. Names go in the catalog's order, so case doesn't matter and "Gel 2" is before "Gel 10". A jar's additives are in that order too, and its mixes are oldest first. The plan can't be sorted another way.
- A jar shows what to measure for a 350 mL lab barrel, rounded up to 0.001. One lb/bbl is 1 g, one kg/m³ is 0.35 g, one L/m³ is 0.35 mL, one % vol is 3.5 mL, and one gal/bbl is 350/42 mL.
- Searching, filtering and paging change no jar. A search of Bench or Untested reads a jar's additives, amounts, base fluid and mixes, and not its taker.
- Taking is refused, with the reason, if someone has that jar or it's no longer on the plan. Everyone sees who took a jar, and when. Any engineer can record it, whoever has it.
- A release is refused if the jar has been taken anew since it was shown, and does nothing if the jar is already free. A lead is asked before releasing someone else's.

### What an earlier release saved
All of it still opens, even where it breaks a later rule.
- Materials that share a name stay, each with its own tests, so a lead should rename one. When that name is typed, the exact spelling wins, and then one that differs only in case or in spaces at its ends.
- People who share a name keep it. One who leaves it can't have it back while the other has it.
- A test with a year before 1000, or with over 100 % in all, counts until it's retired.
- A mix of over 100 % keeps its place on the untested list and the bench plan, but can't even be renamed until it's brought down. Only such a mix puts a jar of over 100 % on the plan. That can be taken and released but not recorded, and stays until the mix is brought down or deleted.
