# Notes

## Open questions
None.

## Rules that must always hold
1. The sauce visits each working vessel exactly once in every order tried, and every such order is tried.
2. An order that takes the sauce above its scorching temperature anywhere is never offered.
3. If boiling point rises use up the available temperature difference, I'm given no flows, and I'm told so unless they leave some of it at a thousandth of my feed.
4. The flows that I'm given add up: no water, solids or heat appear or vanish, each vessel's area passes its heat, and the sauce ends at the target thickness.
5. I'm never offered an order that the plant can't run: one with a negative flow, or that needs hotter steam than I have.
6. In the ordinary report, no order is ranked above one that uses less steam.
7. A pump is shown wherever the sauce moves to a vessel that isn't at a lower pressure, and nowhere else.
8. If my tables reach the scorching temperature, a hotter supply never gets my file refused, costs me an order or changes its figures. With shorter tables, it can only get the file refused.
9. No sauce temperature is printed from beyond either table. The feed's is my own figure, and doesn't come from them.
10. I'm never simply sent for hotter steam when that steam would scorch the sauce or leave a vessel off the boil, or when a vessel in that balance is beyond either table.
11. The rises are never blamed for an order that runs at a thousandth of my feed.
12. If I put an order's most feed into my file, the ordinary report calls that order usable, with the same figures. So it never scorches, and its flows add up. With `--margin`, the figures are those that the ordinary report gives at the rate under "Run at".
13. One step faster it isn't usable, for the reason under "Limited by", unless that's the end of the search.
14. An order that runs at my starting rate is never rejected by `--capacity`, or given a most feed below that rate.
15. A margin never changes an order's most feed, what limits it, or its rank.
16. I always get my whole margin: a rate to run at is never above the most feed less P percent, unless it's a single step.
17. Without `--margin`, no report shows any trace of a margin: each order's figures are at the file's rate, or with `--capacity` at its most feed.
18. I'm never told that a vessel is off the boil when the order's balance needs no steam.
19. `--capacity` never rejects an order that runs between two neighboring trial rates, if its reason at the slower one is flashing or a vessel off the boil. The one exception is where, from one of those rates to the other, it has the same reason both below and above its range, as "Limited by" would name it.
20. An order that doesn't run with its margin keeps its rank, most feed and limit, gets no figures, and leaves the exit code at 0.

Rules 3, 8 and 11 are about one feed rate at a time. So hotter steam can raise an order's most feed, and the figures with it. With `--capacity`, "my feed" is the rate that a reason is given for: the starting rate, one step above the most feed, or the rate to run at.

## Other rules
- The condenser is held at its temperature, and the steam is throttled down from its supply to hit the target. The "available temperature difference" is the supply's temperature less the condenser's.
- Scorching is judged in the feed and in the bulk of the sauce in each vessel, and not in the film on the heating surface.
- Every vessel must boil. An order in which one makes no vapor is rejected.
- Thickness is dissolved solids, in °Brix.
- If an order has several balances, the first that the solver finds counts, with no warning.
- The sauce may reach its scorching temperature exactly. Rises that exactly equal the available difference use it up.
- The rises depend on the order, so they're judged for each one, at the balance that would meet the target if the steam were hot enough. They're blamed only if they use up the difference both at the file's feed rate and at a thousandth of it, and the total at the thousandth is printed. If the slow feed has no balance, they're judged and printed by the file's rate alone. If the file's rate has none, they're judged by the least that the table allows, and no total is printed.
- A rejected order with a balance gets the first of these that applies: used-up rises, a scorching feed, flashing past the target (the balance needs no steam, or less than none), a vessel off the boil, tables that stop too soon, scorching in a vessel, and hotter steam. The vessel that's named is the first such one in the vapor chain. An order with no balance can only get the first two, and is otherwise unsolved.
- A table is short if it stops below the scorching temperature. If an order needs hotter steam, and a vessel is hotter than a short table reaches, it's told that the tables stop too soon, whether or not its balance scorches. It's counted as beyond the tables. Steam that's beyond a table doesn't count.
- Any other order that scorches in a vessel is counted as scorching the sauce. If the supply is too cool as well, it's told that hotter steam would scorch the sauce, with no vessel or temperature.
- A balance whose figures don't add up, to a part in a million or a millionth of a degree, is never offered. Its order is reported as unsolved, and so is one whose steam is too large to compute.
- The steam temperature that a rejected order needs is rounded up, and is named just when the file would be accepted with that figure as its supply.
- A scorching sauce's temperature is rounded up too, and is left out if any vessel is hotter than either table reaches. The rise table has to reach the temperature at which water would boil in the vessel, and the heat transfer table the sauce's.
- Orders are tried in dictionary order of the vessels' places in the file. Ties in steam use, and rejected orders, are listed that way too. With `--capacity`, a tie in most feed goes to less steam first. That's the steam at the most feed, even where `--margin` prints the steam at a slower one.
- Rates and flows have one decimal place, or three if the file's rate is under 100 kg/h, whatever an order's most feed is. The file's rate sets the step of `--capacity` too, so 99.999 kg/h starts at 100 and goes in hundredths.
- `--capacity` only looks for a range between two trial rates if the order runs at no trial rate. It looks at faster rates first.
- The limit of 10,000,000 kg/h is on the file's rate, and only with `--capacity`. A most feed may be above it.
- A plant file with an unknown field, two vessels of one name or no working vessel is refused. So is one whose steam supply isn't hotter than its condenser, or whose target isn't thicker than its feed.
- Names that differ only in the spaces around them, or in how an accent was typed, are one name. Case counts.
