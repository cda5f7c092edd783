# Reviews

## 2027-01-08, at 1dbd077
No bug found.

### What I tried
- **A second solver,** written for the review, on 26,000 random plants of one to five vessels with smooth tables. Every ranked order had the same steam, steam temperature and pumps, and it could run none of the rejected ones. It used the program's formula for latent heat, so it doesn't check that.
- **`--capacity` and `--margin`** on 27,000 more, with margins from 1 to 50. The second solver ran each order at its most feed, and none one step faster. It agreed on every rate to run at, its steam, and every `none`. No margin changed a rank, a most feed or a limit.
- **Extreme numbers** in 5,000 plants: rates, areas and table values from 5e-324 to 1.7e308, targets a hair above the feed, and temperatures exactly at their limits. There was no panic, and no NaN or negative figure.
- **Odd input:** 22 spellings and misuses of the options; a file that's empty, cut short, doubled, in UTF-16, or has a BOM or a repeated key; the report piped back in; closed or full output; and names with arrows, Chinese, Arabic, emoji or invisible characters.
- **Times.** Nine vessels took 6 s, and eight with a margin 19 s. Six with `--capacity` and tables of 701 by 91 values took 2.4 s.

### For the owner to decide
README.md or NOTES.md already names each of these gaps, so they aren't bugs, but each could hurt. The inputs are changes to examples/kicap.json.

1. **Should the heating surface count for scorching?** SPEC.md says "anywhere", but only the feed and the bulk of the sauce are judged. With the example unchanged, the sauce scorches above 95 °C, and the best order is heated by steam at 106.9 °C, or 120 °C at its most feed. If sauce burns onto the tubes, the report gives no warning.
2. **Should an order be offered if another of its balances scorches?** Feed 2,500 kg/h at 20 °C, with a heat transfer table of 2100 at 10 and 35 °Brix, and 300 at 36 and 70. A → C → B is ranked, with steam at 95.5 °C and sauce at 89.0 °C. It also meets the target with steam at 116.5 °C, which is within the supply, and sauce at 109.4 °C. Someone who throttles the steam by the product's thickness could end up there. That happened for 8 of 166,000 orders with such a step in the table.
3. **Should a margin cover a slower feed too?** It's asked for because the feed varies, but only one rate is checked. With the feed at 10 °C, a target of 20 and `--capacity --margin 26`, C → A → B is to run at 31,740 kg/h. At 31,400, just 1% slower, C is off the boil.
4. **Should `--capacity` try more rates before it rejects an order?** With the feed at 95 °C and a target of 20, A → B → C is "rejected at every rate tried". Put 200,000 kg/h in the file, and it's first by steam and second by most feed. Of 20,000 orders that `--capacity` rejected in the random plants, 234 ran at some other rate. Those that I looked at thicken the sauce by only 2 or 3 °Brix.

NOTES.md's open question, on exit code 0 when no order runs with the margin, still stands. I found no plant where that goes for every order, in 40,000 tries on the example's vessels.

## 2027-01-08, at e6ae39f
No bug found. The code is the same as in the review above, so I looked where that one didn't.

### What I tried
- **Reasons for rejection,** on 12,000 random plants of two to six vessels, with rises that depend on temperature and many tables that only just span the job. Each of 3,194 orders that I tried ran on the steam that was named for it, and not on 0.1 °C less. No order that was blamed on the rises ran at a thousandth of the feed. Three orders were unsolved, all thickened by only 2 °Brix.
- **Changes that shouldn't matter,** on 5,600 plants. No ranking changed when I cut the tables as short as is allowed, or added an idle vessel and made the feed and areas seven times as large. `--top` always gave the head of the full ranking, and a hotter supply never lowered a most feed.
- **The steam properties,** against steam table values from memory, at nine temperatures each. Latent heat is within 0.4 kJ/kg, and every printed pressure agrees.
- **Files:** quoted numbers, nulls, wrong units, 200,000 idle vessels, deep nesting, a plant inside another document, a link, a loop of links, a folder and a slow pipe. Each was refused with a message, or read as written. A figure in the wrong unit is mostly taken at its word.
- **The longest runs.** Ten vessels took 61 s, and nine with a margin 163 s, which is within README.md's times. A hot feed that's thickened by 1 or 2 °Brix can be ten times as slow as README.md says, which it doesn't mention: with `--capacity`, up to 22 s for seven vessels, and 155 s for eight, after the warning.

None of 2,500 six-vessel plants had an order that was limited by `flashing`, `rises` or `no balance`, so I haven't seen those either.

### For the owner to decide
README.md or NOTES.md names each of these, so they aren't bugs. The inputs are changes to examples/kicap.json, and the four gaps above still stand.

5. **Should a reason say when it's an estimate from beyond the tables?** Feed 5,350 kg/h with a supply of 70 °C, and give the rise table the same values at 40 and 70 °C. C → A → B just "needs steam above the supply's 70 °C". Add a column at 130 °C with 1.4 times those rises, and that steam "would scorch the sauce". So someone could pay for steam that they can't use. Of 27,000 random orders with that advice, 56 scorched or went off the boil with longer tables. Another 339 were told that hotter steam would scorch, and with longer tables only needed the steam. Tables that reach the scorching temperature avoid both.
6. **Should flashing be named before a vessel that's off the boil?** With the feed at 95 °C and a target of 19, C → B → A is told that "the sauce wouldn't come to the boil in A". That sounds like too little heat, but there's too much: on entering C, the feed flashes off about 7.7% of itself, and only 5.3% has to go. Just the two orders that start at A are told so.
7. **Should a small drop in pressure count as needing a pump?** Any drop is taken to move the sauce, since the model has no losses. At 1,000 kg/h, A → B → C needs no pumps, with only 4.7 kPa between A and B. That would lift the sauce less than half a meter.

## What the owner decided
Gaps 4, 5 and 6 were faults, and have been fixed. Gaps 1, 2, 3 and 7 stay as they are, as limits in README.md. The open question on `--margin` is now rule 20 in NOTES.md.
