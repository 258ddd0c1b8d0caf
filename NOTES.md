# Notes

## Rules that must always hold
1. A shopper can reach every product that the store sells, and it has exactly one button.
2. No button leads to an empty page, or to a product that was removed, merged away or dropped from the range.
3. A page never has more buttons than slots.
4. A pinned button stays on its page and in its slot, and never takes more taps, until the store itself moves or unpins it, or its product leaves the range. So does the category button that leads to it.
5. When a page overflows, the unpinned buttons with the lowest pace are the ones that move. A swap isn't an overflow.
6. Familiar buttons stay where they are: nothing is shuffled within a page, and neither sales, corrections nor passing days move anything.
7. No change, not even a merge, moves a product that a store already sells onto another category's page.
8. Attendants are told of every button that moved, and the taps that they're told are the taps that it takes.
9. A request raises a store's revision by one if it changes any part of that store's menu, and otherwise not at all. So two reads that have the same revision are the same in every part.
10. A store's menu, taps, moves and preview can be read while head office changes the catalog, however many writes are waiting. A read shows the store wholly as it was before a change, or wholly as it is after.
11. A product's sales for a day are never below zero, and are just the sum of its counts in the reports that got 200. Each is counted exactly once, even during a merge.
12. A write that gets 503 has saved nothing, and can be sent again.
13. No change starts once its account has been removed, even if its request came first. One that has already started is finished.
14. A refresh makes exactly the swaps that were sent, or none, and moves nothing else. If it moves anything, it lowers the store's sum of pace times taps, by just what its swaps save.
15. A preview that's sent back, with the menu and paces unchanged, is accepted and gives its `taps_after`.
16. Every store that sells a promoted product is in just one of the reply's two lists. In each under `pinned`, the product is pinned in that slot of the first home page, and takes one tap. Every other store's menu, revision and moves are as they were.
17. A change to the catalog reaches every store or none, and a promotion is saved whole or not at all.

## Other rules
### Pages
- Categories don't nest, and a store's number of slots is set when it's added. A store with an empty range has no pages.
- "More" takes the last free slot, and then stays in it. So it isn't always in the page's last slot.
- A page that's folded away can use the slot of the button that led to it, as well as any gaps on the earlier pages of its category.
- Among buttons of equal pace, a button that's already on the page stays, a gap is filled from the last page, and newcomers go in the order of their products' ids.
- When a product joins a category that another stands for at home, even by unpinning, a new category or a merge, the category's button takes that other's slot. Any slot at home that the first leaves is a gap like any other, so if the category is behind "More" and the best seller there, it then comes forward.

### Pins
- A product that's pinned at home isn't also shown in its category, and goes back there when it's unpinned.
- A button that's in a pin's way changes places with it if they're on one page, and is otherwise placed again as a newcomer is.
- A category button that leads to a pin counts toward `too_many_pins`. So a store whose categories just fill its home page can't pin something in each.
- A pinned product that changes category stays where it is until it's unpinned. A category can't be removed while it has a product, or such a pin.
- If a page in front of a pinned button has nothing left but "More", that page goes. The button keeps its own page and slot, and is one tap nearer.

### Merges and ranges
- A survivor that doesn't get the merged product's pin keeps its own button. If it has none, it takes over the other's where its category allows.
- A survivor gets the other's sales with their days, including any reported later. Its pace is worked out from the two together, so it may be less than the sum of their paces.
- Adding a product that's already in the range, removing one that isn't, and unpinning one that isn't pinned all succeed and change nothing, unless the id is refused with `merged_product`. That goes by the range as it was before the request, and comes ahead of a 422. If several ids have been merged, the error names the lowest.

### Sales
- A report for tomorrow counts in the total at once, and in the pace once that day begins in UTC.
- A product's lines in a report are summed first, including those under merged ids. A correction comes off that day's sales, and so off the total and any pace that includes the day.
- A store's total for a product outlasts the product's season, and includes reports that are too old for any pace.
- Sales may be reported for a product outside the range, so a new store can load its history before its first menu. Lines for products that don't exist are named in the reply, and the rest are counted.
- A checkout gets 403 for any line below zero, even if that product's lines add up to more, or it doesn't exist.
- Totals from before sales had days count as sold on the day of the upgrade, but never as last year's, even after a merge. They can't be taken back.

### Damage
- If a menu is intact (README.md), but an edit by hand has left a dead end or a product out of place, a preview or a refresh fails with 500, until any other change to its layout mends it.

### Names and moves
- A new name, code or picture for a product changes the menu of each store that sells it, and a new name for a category changes each that has a button for it. Those move no button, and add nothing to the list of moves.
- A button is `rerouted` if it's on the same page and in the same slot, but its taps or its page's number changed. Moves are kept for good, with the names of their time, at about 250 bytes each.
- Two names are only the same if they're spelled exactly alike, so "Fruit", "fruit" and "Fruit " can be three categories, and a name of invisible characters isn't counted as blank. The list of taps ignores case, but puts "Äpfel" after "Zucchini".
