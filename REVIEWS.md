# Reviews

## 2027-01-09, at 56931e7
**No bug found.** The built server was tried on Postgres, over HTTP:
- The ticket's promotions, each role at its own store and another, malformed bodies and paths, odd names and dates, and repeats under an `Idempotency-Key`.
- 19,200 random steps on stores of 3 to 6 slots, mixing promotions, pins, ranges, merges, new categories for products, dated sales and refreshes. After each, a separate program pressed every button, and checked the pins, taps, moves, paces and revisions. Each promotion was sent twice, and a skipped store's code was compared with a manager's pin.
- A promotion in 3,000 stores, while the server was killed, stopped or paused, or lost its database connection. Each time nothing was saved, and the repeat pinned all 3,000.
- Reads behind up to 3,000 waiting sales reports, and 100 readers at once of the largest menus. No read waited for the writes.
- Ranges of 2,000 products, a report of 7,000 lines, two menus damaged by hand, and 1,000 stores of 300 products with sales spread over a year. Promotions and catalog changes took 2.5 to 3.7 ms a store there.

### For the owner to decide
1. **Adding a store or an account can wait for a long change, though NOTES.md says that it doesn't.** Have 300 sales reports waiting, and send `POST /stores` or `POST /accounts` with its body 20 ms after its headers. All 24 such requests waited until the reports went through, and none did behind 200 reports. An ordinary Python client hit this about once in 200 requests, and once got 503 during a promotion in 3,000 stores. Removing an account only waits if that request has a body. With 1,200 reports waiting, 900 also got their 503 after 60 s, and not the 30 s that NOTES.md gives. This isn't counted as a bug, since the wait is in the server library's queue of callers, and nothing is lost. Should it be mended, or NOTES.md say less?
2. **Head office can't move or end a promotion, so it blocks the next one.** Promote Pumpkins to slot 0. Then Pumpkins to slot 3 skips every store with `pinned_elsewhere`, and Apples to slot 0 skips every store with `slot_is_fixed`. Freeing the slot takes one unpin for each store.
3. **A store's own pin keeps a promoted product off its home page.** A store that had Kale pinned on its Veg page was skipped, so Kale still took two taps there. This is the first open question in NOTES.md.
4. **A promotion can take over the ticket's 15 ms a store.** With 2,000 products it took 21 to 33 ms in stores of 3 or 200 slots, and 11 ms with 12 slots. README.md allows for that, but the ticket names no size. With 300 products it once averaged 17 ms, just after 3,000 stores were loaded, and later 4 to 11 ms. Sales reports get 503 if they wait over 30 s for it, so checkouts have to send them again.
5. **One damaged menu stops a product's removal in every store,** with just "it failed" in the reply, though a promotion skips that store. The log names it. NOTES.md has both rules, and the second is its other open question.
