# Notes

## Rules that must always hold
1. A shopper can reach every product that the store sells, and it has exactly one button.
2. No button leads to an empty page, or to a product that was removed, merged away or dropped from the range.
3. A page never has more buttons than slots.
4. A pinned button stays on its page and in its slot, and never takes more taps, until the store itself moves or unpins it. So does the category button that leads to it.
5. When a page overflows, the unpinned buttons with the lowest pace are the ones that move. A swap isn't an overflow.
6. Familiar buttons stay where they are: nothing is shuffled within a page, and neither sales nor passing days move anything.
7. Attendants are told of every button that moved, and the taps that they're told are the taps that it takes.
8. No change starts once its account has been removed, even if its request came first. One that has already started is finished.
9. Two reads of a store's menu that have the same revision are the same in every part.
10. A store's menu, taps, moves and preview can be read while head office changes the catalog, however many writes are waiting. A read shows the store wholly as it was before a change, or wholly as it is after.
11. Every sale in a report that got 200 is counted exactly once, even during a merge.
12. A write that gets 503 has saved nothing, and can be sent again.
13. A refresh makes exactly the swaps that were sent, or none, and moves nothing else.
14. A refresh that moves anything lowers the store's sum of pace times taps, by just what its swaps save.
15. A preview that's sent back, with the menu and paces unchanged, is accepted and gives its `taps_after`.
16. Every store that sells a promoted product is in just one of the reply's two lists.
17. In each store under `pinned`, the product is pinned in that slot of the first home page, and takes one tap.
18. A promotion leaves every other store's menu, revision and moves as they were.
19. A merge never moves a product that a store already sells onto another category's page. Nor does any other change.
20. A product's sales for a day are just the sum of its accepted counts, and never below zero.

## Other rules
- Categories don't nest, and a store's number of slots is set when it's added.
- A store with an empty range has no pages.
- A product can be pinned on a home page, or on a page of its own category. One that's pinned at home isn't also shown in its category, and goes back there when it's unpinned. A survivor that's new to a store inherits a pin on any page.
- When a product joins a category that another stands for at home, even by unpinning, a new category or a merge, the category's button takes that other's slot. Any slot at home that the first leaves is a gap like any other, so if the category is behind "More" and the best seller there, it then comes forward.
- A pin can't take the slot of "More", of another pin, or of a category button that leads to a pin. Any other button in its way changes places with it if they're on one page, and is otherwise placed again as a newcomer is.
- A pin is refused if it would leave a page with every slot held, since "More" may need one. So a store whose categories just fill its home page can't pin something in each.
- A promotion is refused in a store just where a manager's pin in that slot would be, and with that code. Failing that, it's refused with `pinned_elsewhere` if it would move the product's own pin.
- "More" takes the last free slot, and then stays in it. So it isn't always in the page's last slot.
- A page is nearly empty, and is folded away, when all that's on it fits in place of the button that leads to it, and in any gaps on the earlier pages of its category.
- A product's pace in a store is the larger of its sales from 27 days ago through today, and from 364 through 337 days ago. Days are in UTC. Every rule that compares sellers goes by pace.
- Totals from before sales had days count as sold on the day of the upgrade, but never as last year's, even after a merge.
- A category's button has the summed pace of the products behind it, which leaves out any that are pinned elsewhere.
- Among buttons of equal pace, a button that's already on the page stays, a gap is filled from the last page, and newcomers go in the order of their products' ids.
- A pinned product that changes category stays where it is until it's unpinned. A category can't be removed while it has a product, or such a pin.
- Removal beats a pin, which ends when its product leaves the range. If a page in front of a pinned button has nothing left but "More", that page goes: the button keeps its own page and slot, and is one tap nearer.
- In a merge, the survivor gets the other's sales with their days, including any reported later. Its pace is worked out from the two together, so it may be less than the sum of their paces. Unless it gets the other's pin (README.md), it keeps its own button, or if it has none, takes over the other's where its category allows.
- Sales are a running total for each store and product, which outlasts the product's season.
- A checkout gets 403 for any line below zero, even if that product's lines add up to more, or it doesn't exist.
- A report for over 364 days ago adds to the total, and to no pace.
- Sales may be reported for a product outside the range, so a new store can load its history before its first menu. Lines for products that don't exist are named in the reply, and the rest are counted.
- Adding a product that's already in the range, removing one that isn't, and unpinning one that isn't pinned all succeed and change nothing, unless the id is refused with `merged_product`. That goes by the range as it was before the request, and comes ahead of a 422. If several ids have been merged, the error names the lowest.
- A refresh is refused with `bad_swap` if any of its swaps is bad, even if an earlier one saves nothing. An empty list at an old revision gets `stale_revision`.
- A request raises a store's revision by one if it changes any part of that store's menu, and otherwise not at all. That includes a new name, code or picture for a product that it sells, and a new name for a category that it has a button for. Those move no button, and add nothing to the list of moves.
- A button is `rerouted` if it's on the same page and in the same slot, but its taps or its page's number changed. Moves are kept for good, with the names of their time, at about 250 bytes each.
- Two names are only the same if they're spelled exactly alike, so "Fruit", "fruit" and "Fruit " can be three categories, and a name of invisible characters isn't counted as blank. The list of taps ignores case, but puts "Äpfel" after "Zucchini".
- A change to the catalog reaches every store or none, and a promotion is saved whole or not at all. Stores' own changes, sales reports and changes to categories wait while either runs, and get 503 after 30 s. Head office's other changes to the catalog have 5 minutes, including their wait. Adding a store, and adding or removing an account, don't wait.
- If a menu is intact (README.md), but an edit by hand has left a dead end or a product out of place, a preview or a refresh fails with 500, until any other change to its layout mends it.
