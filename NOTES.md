# Notes

## Open questions
- **Over what time are sales counted?** SPEC.md doesn't say. Each store has a running total for each product, which outlasts the product's season. So last year's best seller comes back near the front.
- **What if keeping a pin would break another rule?** A removed product loses its button, pinned or not. And if a page in front of a pinned button has nothing left but "More", that page goes: the button keeps its own page and slot, and is one tap nearer.
- **When is a page nearly empty?** When all that's on it fits in place of the button that leads to it, and in any gaps on the earlier pages of its category.

## Rules that must always hold
1. A shopper can reach every product that the store sells, and it has exactly one button.
2. No button leads to an empty page, or to a product that was removed, merged away or dropped from the range.
3. A page never has more buttons than slots.
4. A pinned button stays on its page and in its slot, and never takes more taps, until the store itself moves or unpins it.
5. When a page overflows, the slowest-selling unpinned buttons are the ones that move.
6. Familiar buttons stay where they are: nothing is shuffled within a page, and sales alone move nothing.
7. Attendants are told of every button that moved, and the taps that they're told are the taps that it takes.
