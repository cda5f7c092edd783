# Notes

## Open questions
- **What is adjusted to hit the target?** With the areas, feed rate and target all given, the steam and the condenser can't both be at fixed temperatures. The condenser is held, and the steam is throttled down from its supply, since that keeps the sauce coolest. The "available temperature difference" is the supply's temperature less the condenser's.
- **Does "anywhere" include the film on the heating surface?** It's taken to mean the bulk of the sauce: in the feed, and in every vessel. The wall is hotter, but an overall coefficient doesn't say by how much. Each vessel's heating temperature is printed, and the wall is below that.
- **May a vessel only warm the sauce, without boiling it?** It's taken that it may not, since each vessel is heated by the previous one's vapor. Such an order is rejected.
- **Is "thickness" a viscosity?** It's taken to be dissolved solids, in °Brix (percent by mass).

## Rules that must always hold
1. The sauce visits each working vessel exactly once in every order tried, and every such order is tried.
2. An order that takes the sauce above its scorching temperature anywhere is never offered.
3. If boiling point rises use up the available temperature difference, I'm told so and given no flows.
4. The flows that I'm given add up: no water, solids or heat appear or vanish, each vessel's area passes its heat, and the sauce ends at the target thickness.
5. I'm never offered an order that the plant can't run: one with a negative flow, or that needs hotter steam than I have.
6. No order is ranked above one that uses less steam.
7. A pump is shown wherever the sauce moves to a vessel that isn't at a lower pressure, and nowhere else.
