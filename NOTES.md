# Notes

## Rules that must always hold
1. The sauce visits each working vessel exactly once in every order tried, and every such order is tried.
2. An order that takes the sauce above its scorching temperature anywhere is never offered.
3. If boiling point rises use up the available temperature difference, I'm given no flows. I'm told so unless they leave some of it at a thousandth of my feed, so they're never blamed for an order that runs at that thousandth.
4. I'm only offered an order that the plant can run. No flow is negative, and it needs no hotter steam than I have. No water, solids or heat appear or vanish, each vessel's area passes its heat, and the sauce ends at the target thickness.
5. In the ordinary report, no order is ranked above one that uses less steam.
6. A pump is shown wherever the sauce moves to a vessel that isn't at a lower pressure, and nowhere else.
7. If my tables reach the scorching temperature, a hotter supply never gets my file refused, costs me an order or changes its figures. With shorter tables, it can only get the file refused.
8. No sauce temperature is printed from beyond either table. The feed's is my own figure, and doesn't come from them.
9. I'm never simply sent for hotter steam when that steam would scorch the sauce or leave a vessel off the boil, or when a vessel in that balance is beyond either table.
10. I'm never told that a vessel is off the boil when the order's balance needs no steam.
11. If I put an order's most feed into my file, the ordinary report calls that order usable. One step faster it isn't usable, for the reason under "Limited by", unless that's the end of the search. The figures that I'm given are the ordinary report's at the most feed, or with `--margin` at the rate under "Run at".
12. `--capacity` never rejects an order that runs at my starting rate, or gives it a most feed below that rate. Nor does it reject one that runs between two neighboring trial rates, if its reason at the slower one is flashing or a vessel off the boil. The one exception to that is where, from one of those rates to the other, it has the same reason both below and above its range, as "Limited by" would name it.
13. A margin never changes an order's most feed, what limits it, its rank or the exit code. An order that doesn't run with its margin gets no figures.
14. I always get my whole margin: a rate to run at is never above the most feed less P percent, unless it's a single step.

Rules 3 and 7 are about one feed rate at a time. So hotter steam can raise an order's most feed, and the figures with it. With `--capacity`, "my feed" is the rate that a reason is given for: the starting rate, one step above the most feed, or the rate to run at.

## Other rules
- The condenser is held at its temperature, and only the steam is adjusted to hit the target.
- The sauce may reach its scorching temperature exactly. Rises that exactly equal the available difference use it up.
- The rises are judged for each order, at the balance that would meet the target if the steam were hot enough. The total that's printed is the one at a thousandth of the feed. If that slow feed has no balance, they're judged and printed by the file's rate alone. If the file's rate has none, they're judged by the least that the table allows, and no total is printed.
- The vessel that a reason names is the first such one in the vapor chain.
- An order with no balance can only be rejected for its rises or a scorching feed, and is otherwise unsolved. An order whose steam is too large to compute is unsolved too, and so is one whose figures are out by over a millionth of the solids, of the heat that would boil the whole feed, or of a degree.
- Steam that's hotter than a short table reaches doesn't make an order "beyond the tables". Only a vessel does, whether or not its balance scorches.
- An order whose hotter steam would scorch the sauce is counted as scorching the sauce, and is given no vessel or temperature.
- The steam temperature that a rejected order needs is rounded up, and is named just when the file would be accepted with that figure as its supply.
- A scorching sauce's temperature is rounded up too, and is left out if any vessel is hotter than either table reaches.
- Orders are tried in dictionary order of the vessels' places in the file. Orders that tie, and rejected orders, are listed that way too. A tie in most feed first goes by the steam at the most feed, even where `--margin` prints the steam at a slower one.
- Rates and flows have one decimal place, or three if the file's rate is under 100 kg/h, whatever an order's most feed is. The file's rate sets the step of `--capacity` too, so 99.999 kg/h starts at 100 and goes in hundredths.
- When `--capacity` looks between the trial rates, it looks at faster rates first.
- The limit of 10,000,000 kg/h is on the file's rate, and only with `--capacity`. A most feed may be above it.
- A plant file with an unknown field, two vessels of one name or no working vessel is refused. So is one whose steam supply isn't hotter than its condenser, or whose target isn't thicker than its feed.
- Names that differ only in the spaces around them, or in how an accent was typed, are one name. Case counts.
