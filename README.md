# Stable Produce Buttons

An HTTP service on Postgres that lays out the picture menu of loose produce on each store's self-checkouts. Head office keeps the products and categories, and each store chooses its range and pins its favorites. As products arrive, leave or are merged, the service fills gaps, divides full pages and folds away nearly empty ones, and tells attendants what moved. Managers can bring today's best sellers forward, a few buttons at a time, and head office can promote a product in every store.

## Running it
It needs Postgres 14 or later. `stet build` writes the program to tmp/main.

    export DATABASE_URL=postgres://localhost/produce ADMIN_TOKEN=$(openssl rand -hex 16)
    tmp/main

It creates its tables, and listens on `HOST` and `PORT`, which default to 127.0.0.1 and 8080. Set `HOSTS` to the names that it's called by. Several copies can share a database. Each has `SQL_POOL` connections, which is 16 by default, and counts as 4 if it's lower. Writes that may have to wait use fewer than half of them, so reads always have some.

When upgrading from a build whose sales had no days, stop every old copy first. What an old copy counts after the upgrade adds to no pace.

On an empty database, this fills a page, pins the figs, and then adds one fruit too many:

```sh
api() { curl -s -w '\n' -X "$1" "127.0.0.1:8080$2" -H "Authorization: Bearer $ADMIN_TOKEN" ${3:+--json} ${3:+"$3"}; }

api POST /stores '{"name":"High Street","slots_per_page":4}'
api POST /categories '{"name":"Fruit"}'
api POST /products '{"name":"Bananas","code":"4011","category_id":1}'
api POST /products '{"name":"Figs","code":"4266","category_id":1}'
api POST /products '{"name":"Lemons","code":"4053","category_id":1}'
api POST /products '{"name":"Limes","code":"4048","category_id":1}'
api PATCH /stores/1/range '{"add":[1,2,3,4]}'
api POST /stores/1/sales '{"sales":[{"product_id":1,"count":90},{"product_id":3,"count":30},{"product_id":4,"count":8}]}'
api POST /stores/1/pins '{"product_id":2}'
api POST /products '{"name":"Cherries","code":"4045","category_id":1,"store_ids":[1]}'
api GET '/stores/1/moves?since=2'   # The limes have moved to a second page, with the cherries.
api GET /stores/1/menu
api POST /stores/1/sales '{"sales":[{"product_id":5,"count":70}]}'
api GET /stores/1/refresh   # Swapping the cherries for the lemons would save 40 taps.
```

## How a menu changes
The home page has a button for each category, and any page that's too full has a "More" button that leads to the next. Sellers are compared by their **pace**: the larger of their sales from 27 days ago through today, and from 364 through 337 days ago. A category's button has the summed pace of the products behind it.
- **A page that overflows** sends its slowest-selling unpinned buttons to the next page. A newcomer only displaces a button that it outsells.
- **A gap** goes to a newcomer, or else to the best seller behind "More". If there's neither it stays open, so that nothing shifts.
- **A page is folded away** once its buttons fit on the pages before it. A category with one product gives its button to that product, and gets that slot back when it has two.
- **A pinned button** keeps its page and slot, and so does the category button that leads to it.
- **A merge** gives the survivor the merged product's pin, if it has none of its own. But if the store already sells the survivor, and that pin is on another category's page, the survivor keeps its own button and the pin ends.
- **A promotion** pins a product in one slot of the first home page, in each store that sells it, just as its manager would. It skips a store where that can't be done, that has the product pinned in another place, or that has a damaged menu. Afterward it's an ordinary pin, so it's ended store by store, by unpinning. A store that starts selling the product later doesn't get it.
- **A refresh** makes the swaps that a manager sends, and moves nothing else. In a swap, two buttons on different home pages, or different pages of one category, exchange places. Neither can be "More", a pin or a category that leads to one. It saves the pace of the deeper one, `forward`, less that of `back`, times the difference of their page numbers.

NOTES.md has the finer rules.

## API
Send a token as `Authorization: Bearer …`. `ADMIN_TOKEN` is head office's. The roles are `attendant`, `checkout`, `manager` and `head_office`, and each may do all that those before it may. Only head office reaches more than one store.

| Route | Least role | What it takes or gives |
|-|-|-|
| `GET /stores/:id` | attendant | The store |
| `GET /stores/:id/menu` | attendant | Every page and its buttons. Shoppers start at the first, and `opens_page` is where a button leads. Its `revision` goes up whenever any part of it changes |
| `GET /stores/:id/taps` | attendant | Each product by name, with its total `sales`, its `pace`, its place and the taps that it takes |
| `GET /stores/:id/moves?since=REVISION` | attendant | Buttons that were `added`, `removed`, `moved` or `rerouted`, newest first, with `was_at` and `now_at` |
| `GET /stores/:id/range` | attendant | The products that the store sells |
| `GET /categories`, `GET /products?category_id=ID`, `GET /products/:id` | attendant | The catalog |
| `POST /stores/:id/sales` | checkout | `{day?, sales: [{product_id, count}]}`. A count is -1,000,000 to 1,000,000, and one below zero is a correction, which needs a manager. `day` is like "2027-01-09", and is no later than tomorrow in UTC, so that any store can send its own date. The default is today in UTC |
| `PATCH /stores/:id/range` | manager | `{add?, remove?}`, as lists of product ids |
| `POST /stores/:id/pins` | manager | `{product_id, at?: {page_id, slot}}`. Without `at`, it's pinned where it is |
| `DELETE /stores/:id/pins/:product_id` | manager | Unpins it |
| `GET /stores/:id/refresh?swaps=N` | manager | A preview of up to N swaps, each the best that's left: `{revision, taps_now, taps_after, swaps: [{forward, back, taps_saved}]}`. N is 1 to 50, and 5 by default. A button has its `label`, `pace` and `at`, and the taps are the range's sum of pace times taps |
| `POST /stores/:id/refresh` | manager | `{revision, swaps: [{forward: {page_id, slot}, back: {page_id, slot}}]}`, with up to 50 swaps, each button in one at most. It makes all or none, and gives the new `revision` |
| `POST /products` | head office | `{name, code, category_id, picture?, store_ids?}`. Those stores start selling it |
| `PATCH /products/:id` | head office | Any of `{name, code, category_id, picture}` |
| `POST /products/:id/merge` | head office | `{into}`. Every store that sold it sells that one instead |
| `POST /products/:id/promote` | head office | `{slot}`, from 0 to 199. It gives `{pinned: [store ids], skipped: [{store_id, code}]}`, in the order of the stores' ids. A store that already has it pinned there counts as `pinned`, and keeps its revision |
| `DELETE /products/:id` | head office | Removes it from every store, for good |
| `POST /categories`, `PUT /categories/:id`, `DELETE /categories/:id` | head office | `{name}` |
| `GET /stores`, `POST /stores` | head office | `{name, slots_per_page}`, with 3 to 200 slots |
| `GET /accounts`, `POST /accounts`, `DELETE /accounts/:id` | head office | `{name, role, store_id?}`. A new account's `token` is shown once |

- Slots count from 0. Taps include the one on the product itself.
- A list of `items` comes 200 at a time. Pass its `next` as `?after=` for more.
- A failure is `{error, code?}`: 400 for a malformed request, 404 for an unknown id in the path, 422 for an unknown product, category or store in the body, and 409 for a conflict or a refused pin or refresh. A refresh's `code` is the first that applies of `stale_revision`, `bad_swap` and `no_saving`.
- Dropping or unpinning a product by its id from before a merge gets 409 with `merged_product` if the store sells the survivor, and the request changes nothing. The `error` gives the present survivor's id.
- A report for tomorrow counts in the total at once, and in the pace once that day begins in UTC.
- A correction comes off that product's sales for the report's day, and so off its total and any pace that includes that day. It moves no button. A product's lines are summed first, including those under merged ids. If any product's sales for the day would go below zero, the report gets 409 with `below_zero`, and none of it counts. Totals from before sales had days can't be taken back.
- A write that gets 503 has saved nothing, and can be sent again. After any other 5xx, or no reply, it may have been saved.
- A write that's sent again with the same `Idempotency-Key` header within a day is done once. A key belongs to its account, so another account's repeat counts again. Checkouts should send one with their sales.
- A store may sell 2,000 products, and a body may be 256 KiB.
- A damaged menu, as after an edit by hand in SQL, stops every change that reaches that store with 500 until it's repaired in SQL. That includes head office's changes to the catalog, which then reach no store. The log names the store. A promotion only skips it, and a new name, code or picture lays out no menu, so it isn't stopped.
- A change to a product, or a promotion, takes under 15 ms for each store that sells it, with about 300 products on 12 slots, even after a year of daily sales. Deeper menus take longer: moving a best seller can take about 18 ms with those products on 3 slots, 35 ms with 2,000 on 12, and 100 ms with 2,000 on 3. A new name, code or picture takes a few ms in all.
- Other writes wait for a change to the catalog or a promotion, but reads don't, and nor does adding a store, or adding or removing an account. A store's write that's still waiting 30 s after it arrived gets 503.
- Each copy has places for a limited number of waiting writes: 3 for each MiB of its memory (`STET_MEMORY`), or 28% of its `ulimit -Hn` if that's fewer. That's 5,625 if it may open 20,000 files, but only 288 if it may open 1,024. Bodies of over 64 KiB also share a quarter of its memory. Past either limit, a write first waits up to 30 s for a place, so its 503 can take 60 s, and it gets 503 at once if the copy is running out of connections.

A refused pin, or a store that a promotion skips, gets the first `code` that applies:

| `code` | Why | Given for |
|-|-|-|
| `damaged_menu` | The store's saved menu isn't intact (see below). A pin gets 500 | A promotion |
| `not_in_range` | The store doesn't sell the product | A pin |
| `no_such_slot` | The menu has no such page or slot | Both |
| `wrong_category` | The page is another category's | A pin |
| `slot_is_fixed` | The slot has "More", another pin, or a category that leads to one | Both |
| `too_many_pins` | A page would be left with no slot that "More" could have | Both |
| `pinned_elsewhere` | The store has the product pinned in another place, even by an earlier promotion. Move or unpin it through that store's own routes | A promotion |

## What's proved, checked and tested
Nearly all of the proofs are of src/layout, which works out a store's next menu from its last menu, its range and a change. The main claims are on `changes.apply`, in the words of src/layout/promises.stet and src/layout/swaps.stet. They take each product's pace as given, and are about the menu that's worked out. That it's then saved, and is what checkouts are sent, is only tested.

**Proved** of every change to a menu that's intact (see below):
- Unless it refuses a pin, a promotion or a refresh, the layout always gives a menu, and that's intact in its turn. It can only panic if a page id, or a category's pace, would pass 2^63.
- Every product in the range has exactly one button, and no other product has any. Unless it's pinned, that's at home or in its own category.
- Every page has exactly the store's number of slots, and something on it besides "More". It has "More" just if another page follows it. Every category button has a page to open, and every category with pages has one button, on a home page.
- Until the store moves or unpins it, or its product leaves the range, a pinned button keeps its page and slot and takes no more taps. The category button that leads to it keeps its page and slot too.
- A new pin is where the store or the promotion asked for it. If only the merged product was pinned, the survivor gets that pin and its slot, unless it already has a button and the pin is on another category's page. No other pin appears.
- A product that already has a button is never moved onto another category's page, whether or not it's pinned.
- A button is only pushed to a later page of the home pages, or of its category, if its own is left full, and every button there has at least its pace, apart from "More", pins and the categories that lead to them.
- A button that stays on its page stays in its slot. This rule and the one before don't cover the buttons that the change itself moves: a product that's pinned or promoted to a given slot, the button in its way, a survivor that takes over a slot, and the buttons in a refresh's swaps.

**Proved** of a promotion:
- Unless the layout refuses it, the new menu has the product pinned in that slot of the first home page, where it takes one tap. No pin is moved, even the product's own.
- Each store that's found to sell the product is in just one of the reply's two lists, and no other store is in either. Finding them, and their order, is only tested.
- A store is only under `pinned` if the promotion was tried there and reported no failure. A try that reports a refusal has saved no menu and logged no move.

That the lists match what was saved is only tested: each store under `pinned` has the pin, a store is only skipped for the reason given, and every store that isn't under `pinned` is left as it was.

**Proved** of a refresh and its preview:
- Swaps are refused as `bad_swap` just if one breaks the rules, and otherwise as `no_saving` just if one saves nothing. Any others are made.
- A refresh makes exactly those swaps, and leaves every other slot, page and pin as it was.
- It lowers the sum of pace times taps by just what its swaps save, which is something unless there are none.
- A preview has no more swaps than were asked for, and its paces, places, savings and `taps_now` are true. If its swaps are sent back to the same menu and paces, they're accepted and give its `taps_after`. That they're the best swaps, and that it finds any, is only tested.

**Proved** of the step that lays out the home pages, or one category's:
- No button that could move is left behind a gap.
- A button only comes forward to a slot that no newcomer or pushed-back button wants, and only if nothing that could have come instead has a higher pace.

**Proved** of the two steps that work out what attendants are told:
- In an intact menu, each button is given its true page, slot and taps, counting each "More" and the category.
- Comparing two menus' places lists every product and category whose place or taps differ, with where it was and is, and no others. Saving that list for each change, and sending it, is only tested.

**Checked on every change:**
- The menu that's read from the database has to be intact: no button is there twice or outside its page's slots, pages are in order and have a slot that "More" could take, and every pin and category has its button. If not, the request fails with 500, or a promotion skips that store, and the log names the store. A refresh mends nothing, so it and a preview also need every product and page to be within reach, and each unpinned product at home or in its category. It's proved that every new menu meets all of these conditions.
- Separate code looks at the new menu's buttons, pins and the way to each pin before it can be saved. It's proved that every menu from the layout passes.
- Postgres refuses to commit a product in a range without its button, or the reverse.

**Only tested:**
- In the layout: just when a pin or a promotion is refused, that a promotion gives the same menu as a manager's pin and changes nothing if the pin is already there, who wins a tie, when a page is folded, whether an unpinned product is at home or in its category, which slot a newcomer, an unpinned survivor or a returning category gets, that the category button stays put when a survivor inherits a pin, and that sales alone move nothing. src/layout/seasons.tests holds long runs of random changes to the rules, and compares previews, with their ties, to a search of every pair of buttons.
- That the largest menus, with any number of pins, are laid out in the time that a request is given, and that the largest without pins are previewed and refreshed in it.
- All that's around the layout: reading and saving menus, ranges and sales, corrections and that they take no day below zero, working out paces, what old totals count as, `stale_revision`, `merged_product`, that a change to the catalog reaches each store, that a promotion is saved whole or not at all, when a revision goes up, the JSON with its `opens_page` links, and each move's kind. src/chain.tests compares these with a model over long runs of random requests.
- That a write which gets 503 has saved nothing. It's proved that a failure is only answered with 503 if the library says that it had no effect.
- Roles, removed accounts, that one store can't learn of another's range, pins or sales, reads and writes that take no lock during a change and behind a crowd of writes, the 30 s, races and crashes. test/real_size.py runs the built server at its limits, and holds a catalog change or a promotion to 15 ms a store, with 300 products on 12 slots, after a year of sales.
