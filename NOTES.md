# Notes

## Open questions
1. **When is a failure "relevant"?** The brief gives amounts for a pass, but not for a failure. Here a failure in the same base fluid counts against a pair unless the test was a *stronger* mix than the plan: at least as much of both additives, and more of one. So a failure at 20 and 4 counts against 20 and 4, 25 and 5, and 21 and 1, but not against 20 and 3. A stronger mix's failure is still flagged in the grid and listed. That's the cautious reading, and its cost is that 21 and 1 stays disputed even once it has passed.
2. **Who is "anyone"?** Here it's anyone with an account, and anyone who can reach the server and receive mail can make one. If the chart is confidential, set `anyone_may_join` to false in share/joining.stet, and a lead then invites each person.
3. **Is there just one lead engineer?** The brief says both "a" and "the". Here a lead can make others, so that each shift has one.

## Rules that must always hold
| Who | May |
|-|-|
| A visitor | Sign in or join, and see nothing else |
| Crew, as everyone is on joining | See the chart, every test and every saved mix. Check a mix, and save, change and delete their own |
| A mud engineer | Also record tests, and add additives and base fluids |
| A lead engineer | Also retire anyone's test, correct the catalog, delete anyone's mix, see email addresses, invite people under a name and give out roles |

Marks
- A pass covers a pair only in the same base fluid, and only if neither planned amount is higher than in that one test. Two passes are never added together.
- A pair is **passed** if a pass covers it and no failure counts against it, **failed** if it's the other way round, **disputed** if there are both, and **untested** if there's neither.
- A failure that counts is never hidden by a pass, however many there are and whenever they were recorded.
- Raising an amount never gets rid of a failure, and never turns a pair to passed.
- Every pair in a mix is in its grid, and a mix is only called clear if every pair has passed.
- A retired test counts for nothing.

Tests
- Only an engineer records a test, and only in their own name.
- A test is of two different additives from the catalog, in a base fluid from the catalog, and isn't dated in the future.
- Nobody edits or deletes a test.
- Only its author or a lead engineer retires a test. The test stays on record, with who retired it and why, and that's never undone.

Catalog and mixes
- An additive's unit never changes, so its amounts can always be compared.
- No additive is given another's name, and nor is a base fluid.
- Only a lead engineer renames or removes an additive or a base fluid, since a new name could hide a failure. Nothing that a test or a saved mix uses is removed.
- Only its owner changes a saved mix. Only they or a lead engineer delete it.

## Other rules that a user would notice
- An amount is above 0 and at most 10,000, with up to three decimals. A percentage is at most 100.
- A mix has 2 to 20 additives, each once. Each person can have up to 100 saved mixes.
- A saved mix keeps its amounts, and not its marks, which always come from the tests as they are now.
- A change to a mix is refused if the mix has been changed on another screen since Change was pressed, even after a reload. It can then be saved as a new mix.
- A test's date doesn't affect any mark, and tests don't expire. A date isn't in the future if it has begun anywhere on Earth.
- An author can still retire their own test after they've stopped being an engineer.
- Names in the catalog are the same if they differ only in case, in the kind or number of spaces, in the kind of hyphen, in invisible characters or in typesetting, as CaCl₂ and CaCl2 do. Look-alike letters from another alphabet count as different. Twins that are already saved stay, each with its own tests, so a lead should rename one.
