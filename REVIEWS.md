# Reviews

## 2027-01-09, at 56931e7
**No bug found.** The built server was tried on Postgres, over HTTP:
- The ticket's promotions, each role at its own store and another, malformed bodies and paths, odd names and dates, and repeats under an `Idempotency-Key`.
- 19,200 random steps on stores of 3 to 6 slots, mixing promotions, pins, ranges, merges, new categories for products, dated sales and refreshes. After each, a separate program pressed every button, and checked the pins, taps, moves, paces and revisions. Each promotion was sent twice, and a skipped store's code was compared with a manager's pin.
- A promotion in 3,000 stores, while the server was killed, stopped or paused, or lost its database connection. Each time nothing was saved, and the repeat pinned all 3,000.
- Reads behind up to 3,000 waiting sales reports, and 100 readers at once of the largest menus. No read waited for the writes.
- Ranges of 2,000 products, a report of 7,000 lines, two menus damaged by hand, and 1,000 stores of 300 products with sales spread over a year. Promotions and catalog changes took 2.5 to 3.7 ms a store there.

### For the owner to decide
1. **Adding a store or an account can wait for a long change, though NOTES.md says that it doesn't.** Have 300 sales reports waiting, and send `POST /stores` or `POST /accounts` with its body 20 ms after its headers. All 24 such requests waited until the reports went through, and none did behind 200 reports. An ordinary Python client hit this about once in 200 requests, and once got 503 during a promotion in 3,000 stores. Removing an account only waits if that request has a body. With 1,200 reports waiting, 900 also got their 503 after 60 s, and not the 30 s that NOTES.md gives. This isn't counted as a bug, since the wait is in the server library's queue of callers, and nothing is lost. Should it be mended, or NOTES.md say less?
2. **Head office can't move or end a promotion, so it blocks the next one.** Promote Pumpkins to slot 0. Then Pumpkins to slot 3 skips every store with `pinned_elsewhere`, and Apples to slot 0 skips every store with `slot_is_fixed`. Freeing the slot takes one unpin for each store.
3. **A store's own pin keeps a promoted product off its home page.** A store that had Kale pinned on its Veg page was skipped, so Kale still took two taps there. This is the first open question in NOTES.md.
4. **A promotion can take over the ticket's 15 ms a store.** With 2,000 products it took 21 to 33 ms in stores of 3 or 200 slots, and 11 ms with 12 slots. README.md allows for that, but the ticket names no size. With 300 products it once averaged 17 ms, just after 3,000 stores were loaded, and later 4 to 11 ms. Sales reports get 503 if they wait over 30 s for it, so checkouts have to send them again.
5. **One damaged menu stops a product's removal in every store,** with just "it failed" in the reply, though a promotion skips that store. The log names it. NOTES.md has both rules, and the second is its other open question.

## 2027-01-09, at 671e240
**No bug found.** This looked where the review above didn't, with the built server on Postgres 15:
- The layout's rules that are only tested, over 40,000 random steps with many ties: which code refuses a pin, when a page is folded, which slot a returning category or a survivor gets, and that re-adding a range changes nothing. Previews matched a search of every pair of buttons. Each store's moves, read 7 at a time and replayed, gave its list of taps.
- A database connection that was cut at random, over 700 times at a commit's reply, and a reply that was held back while the server was stopped. No 503 had saved anything, and every 200 had. Each of 1,500 reports, sent by three callers at once under one `Idempotency-Key` to two copies, was counted once.
- An upgrade from the build whose sales had no days, with three copies starting at once. Menus, moves, tokens and keys were kept. Paces were right with 400 days of sales, after merges, and as the saved days were aged in SQL by 28 at a time. The server's own clock wasn't moved, so midnight wasn't tried.
- 137,000 requests from 16 callers through two copies, mixing reads with renames, merges, pins, promotions, refreshes and sales. One revision always meant one menu, and every sale was counted once.
- Stalled, chunked, oversized and cut-off bodies, with 16 connections and with 4. None held up another caller. Also odd pictures, scripts, days, numbers and cursors, one store's sales of 10,000 products, the longest names and pictures in 150 stores, and README.md's example.

### For the owner to decide
These are in addition to the five above.
1. **A merge can hide a product under the wrong category.** A store pins Tomatoes on its Fruit page, and also sells Vine tomatoes under Veg. Head office merges Tomatoes into Vine tomatoes. They take over the pin on the Fruit page and leave the Veg page, though their category is Veg and the store never pinned them. NOTES.md says that a survivor takes over a pin, but also that a product can only be pinned at home or in its own category.
2. **A mistaken count can't be corrected.** A checkout reported 1,000,000 Kale, and a report of -1,000,000 got 400. By the rule for pace, Kale is then the best seller for four weeks, and again a year later. NOTES.md names this gap.
3. **A store east of UTC loses a report if it sends its own date and doesn't try again.** A `day` that's tomorrow in UTC gets 400, and in Sydney that's the local date until 10 or 11 each morning. The ticket asked for this, and leaving `day` out avoids it.
4. **A repeat is counted twice if the checkout's account was replaced in between.** Report 5 Figs under a key, remove the account, and send the same report and key with a new account's token. Figs then has 10 sales. Keeping each account's keys apart is sound, but README.md says that a repeat is done once, and doesn't say that it needs the same account.
5. **Moving a best seller moves a button on every page of its category, and can take longer than README.md says.** With the whole range in one category, the table gives one promotion or change of category, averaged over 100 stores. README.md says 3 to 10 ms, or about 40 with 2,000 products, and the tickets ask for under 15. At 100 ms a store, 3,000 stores would reach the route's limit of 5 minutes, which wasn't tried. This isn't counted as a bug, since the moves follow the rules, and 3 slots for such a range is unlikely.

   | Products | Slots | Moves listed in a store | Time for each store |
   |-|-|-|-|
   | 300 | 12 | 28 | 7 to 8 ms |
   | 300 | 3 | 151 | 15 to 18 ms |
   | 2,000 | 12 | 182 | 33 ms |
   | 2,000 | 3 | 995 | 98 to 107 ms |
6. **Dropping or unpinning a product by its id from before a merge gets 200, and does nothing.** The store goes on selling the survivor, still pinned, though a sale under the old id is credited to it. NOTES.md allows this, but a manager with an old list isn't warned.
