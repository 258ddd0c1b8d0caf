# Stable Produce Buttons

This HTTP service lays out the picture menu of loose produce on each store's self-checkouts. Head office keeps the products and categories, and each store chooses its range and pins its favorites. As products arrive, leave or are merged, the service fills gaps, divides full pages and folds away nearly empty ones, and it tells attendants what moved.

**The layout is proved, and nearly all the rest is only tested.** It's proved that each new menu has one button for every product, that no button is a dead end, that no page is overfull, that pins stay put, and that the slowest sellers are pushed back first. Saving and sending menus, counting sales, roles, races and times are only tested. [The last section](#whats-proved-and-whats-only-tested) has the details.

## Running it
You need Postgres 14 or later, with an empty database called `produce`. This builds the server and starts it on port 8080, where it creates its tables:

```sh
stet build
export DATABASE_URL=postgres://localhost/produce ADMIN_TOKEN=$(openssl rand -hex 16)
tmp/main &
```

Once it's listening, run this in the same shell. It fills a page, pins the figs, and then adds one fruit too many.

```sh
api() { curl -s -w '\n' -X "$1" "127.0.0.1:8080$2" -H "Authorization: Bearer $ADMIN_TOKEN" ${3:+--json} ${3:+"$3"}; }

api POST /stores '{"name":"High Street","slots_per_page":4}'
api POST /categories '{"name":"Fruit"}'
api POST /products '{"name":"Bananas","code":"4011","category_id":1}'
api POST /products '{"name":"Figs","code":"4266","category_id":1}'
api POST /products '{"name":"Lemons","code":"4053","category_id":1}'
api POST /products '{"name":"Limes","code":"4048","category_id":1}'
api PATCH /stores/1/range '{"add":[1,2,3,4]}'
api POST /stores/1/sales '{"sales":[{"product_id":1,"count":90},{"product_id":3,"count":30},{"product_id":4,"count":8}]}'
api POST /stores/1/pins '{"product_id":2}'
api POST /products '{"name":"Cherries","code":"4045","category_id":1,"store_ids":[1]}'
api GET '/stores/1/moves?since=2'   # The limes have moved to a second page, with the cherries.
api GET /stores/1/menu
api POST /stores/1/sales '{"sales":[{"product_id":5,"count":70}]}'
api GET /stores/1/refresh   # Swapping the cherries for the lemons would save 40 taps.
```

## How a menu changes
The home page has a button for each category, and a page that's too full has a "More" button that leads to the next. Sellers are compared by their **pace**, which is the larger of their sales in that store from 27 days ago through today, and from 364 through 337 days ago. Days are in UTC. A category's button has the summed pace of the products behind it, and not of those pinned elsewhere.
- **A page that overflows** sends its slowest unpinned buttons to the next page. A newcomer only displaces a button that it outsells.
- **A gap** goes to a newcomer, or else to the best seller behind "More". Otherwise it stays open, so that nothing shifts.
- **A page is folded away** once its buttons fit on the pages before it. A category with one product gives its button to that product, and gets that slot back when it has two.
- **A pinned button** keeps its page and slot, and so does the category button that leads to it.
- **A merge** replaces one product with another, the survivor, in every store. The survivor gets the other's pin if it has none of its own. But if the store already sells it, and that pin is on another category's page, the pin ends.
- **A promotion** pins a product in one slot of the first home page, in each store that sells it then, just as its manager would. Afterward it's an ordinary pin, which has to be moved or unpinned store by store.
- **A refresh** makes the swaps that a manager sends, to bring best sellers forward. A swap exchanges two buttons on different home pages, or different pages of one category. Neither can be "More", a pin or a category that leads to one. It saves the pace of the deeper button, `forward`, less that of `back`, times the difference of their page numbers.

NOTES.md has the finer rules.

## API
Send a token as `Authorization: Bearer …`. `ADMIN_TOKEN` is head office's. The roles are `attendant`, `checkout`, `manager` and `head_office`, and each may do all that those before it may. Only head office reaches more than one store.

| Route | Least role | What it takes or gives |
|-|-|-|
| `GET /stores/:id` | attendant | The store |
| `GET /stores/:id/menu` | attendant | Every page and its buttons. Shoppers start at the first, and `opens_page` is where a button leads. Its `revision` goes up whenever any part of it changes |
| `GET /stores/:id/taps` | attendant | Each product by name, with its total `sales`, its `pace`, its place and the taps that it takes |
| `GET /stores/:id/moves?since=REVISION` | attendant | Buttons that were `added`, `removed`, `moved` or `rerouted`, newest first, with `was_at` and `now_at` |
| `GET /stores/:id/range` | attendant | The products that the store sells |
| `GET /categories`, `GET /products?category_id=ID`, `GET /products/:id` | attendant | The catalog |
| `POST /stores/:id/sales` | checkout | `{day?, sales: [{product_id, count}]}`, with counts from -1,000,000 to 1,000,000 |
| `PATCH /stores/:id/range` | manager | `{add?, remove?}`, as lists of product ids |
| `POST /stores/:id/pins` | manager | `{product_id, at?: {page_id, slot}}`. Without `at`, it's pinned where it is |
| `DELETE /stores/:id/pins/:product_id` | manager | Unpins it |
| `GET /stores/:id/refresh?swaps=N` | manager | A preview of up to N swaps, each the best that's left: `{revision, taps_now, taps_after, swaps: [{forward, back, taps_saved}]}`. N is 1 to 50, and 5 by default. A button has its `label`, `pace` and `at`, and the taps are the range's sum of pace times taps |
| `POST /stores/:id/refresh` | manager | `{revision, swaps: [{forward: {page_id, slot}, back: {page_id, slot}}]}`, with up to 50 swaps, each button in one at most. It makes all or none, and gives the new `revision` |
| `POST /products` | head office | `{name, code, category_id, picture?, store_ids?}`. Those stores start selling it |
| `PATCH /products/:id` | head office | Any of `{name, code, category_id, picture}` |
| `POST /products/:id/merge` | head office | `{into}`. Every store that sold it sells that one instead |
| `POST /products/:id/promote` | head office | `{slot}`, from 0 to 199. It gives `{pinned: [store ids], skipped: [{store_id, code}]}`, in the order of the stores' ids. A store that already has it pinned there counts as `pinned`, and keeps its revision |
| `DELETE /products/:id` | head office | Removes it from every store, for good |
| `POST /categories`, `PUT /categories/:id`, `DELETE /categories/:id` | head office | `{name}` |
| `GET /stores`, `POST /stores` | head office | `{name, slots_per_page}`, with 3 to 200 slots |
| `GET /accounts`, `POST /accounts`, `DELETE /accounts/:id` | head office | `{name, role, store_id?}`. A new account's `token` is shown once |

Slots count from 0, and taps include the one on the product itself. A list of `items` comes 200 at a time, so pass its `next` as `?after=` for more. A store may sell 2,000 products, and a body may be 256 KiB.

A report's `day` looks like "2027-01-09". It's today in UTC by default, and may be as late as tomorrow, so that any store can send its own date. A count below zero is a correction, which needs a manager. If it would take a product's sales for that day below zero, the whole report gets 409 with `below_zero`.

### Failures
A failure is `{error, code?}`. Its status is 400 for a malformed request, 404 for an unknown id in the path, 422 for an unknown product, category or store in the body, and 409 for a conflict or a refusal.
- A write that gets 503 has saved nothing, and can be sent again. After any other 5xx, or no reply, it may have been saved.
- A write that one account repeats within a day, with the same `Idempotency-Key` header, is done once. Another account's repeat counts again. Checkouts should send a key with their sales.
- Dropping or unpinning a product by its id from before a merge gets 409 with `merged_product` if the store sells the survivor, and the request changes nothing. The `error` names the present survivor.
- A refused refresh gets the first `code` that applies of `stale_revision`, `bad_swap` and `no_saving`.
- A refused pin, or a store that a promotion skips, gets the first `code` that applies in this table.

| `code` | Why | Given for |
|-|-|-|
| `damaged_menu` | The store's saved menu isn't intact. A pin gets 500 | A promotion |
| `not_in_range` | The store doesn't sell the product | A pin |
| `no_such_slot` | The menu has no such page or slot | Both |
| `wrong_category` | The page is another category's | A pin |
| `slot_is_fixed` | The slot has "More", another pin, or a category that leads to one | Both |
| `too_many_pins` | A page would be left with no slot that "More" could have | Both |
| `pinned_elsewhere` | The store has the product pinned in another place, even by an earlier promotion | A promotion |

## For whoever runs the server
**Settings.** The server listens on `HOST` and `PORT`, which default to 127.0.0.1 and 8080. Set `HOSTS` to the names that it's called by. Several copies can share a database. Each has `SQL_POOL` connections, which is 16 by default and counts as 4 if it's lower. Writes that may have to wait use fewer than half of them.

**Upgrading.** Stop every copy of a build whose sales had no days before you upgrade it, since what it counts afterward adds to no pace.

**Times depend on the machine.** A new name, code or picture takes a few ms in all. Any other change to a product, or a promotion, takes time in each store that sells it:

| Products | Slots | Time for each store |
|-|-|-|
| 300 | 12 | Under 15 ms, even after a year of daily sales |
| 300 | 3 | About 18 ms to move a best seller |
| 2,000 | 12 | About 35 ms for that on one machine, and 55 to 67 on another |
| 2,000 | 3 | About 100 ms for that |

**Waiting.** Other writes wait for a change to the catalog or a promotion. Reads don't, and nor does adding a store, or adding or removing an account. A store's write, or a change to a category, gets 503 if it's still waiting 30 s after it arrived. A change to a product, or a promotion, has 5 minutes including its wait.

Each copy has places for 3 waiting writes for each MiB of its memory (`STET_MEMORY`), or for 28% of its `ulimit -Hn` if that's fewer. That's 5,625 if it may open 20,000 files, but only 288 if it may open 1,024. Bodies of over 64 KiB also share a quarter of its memory. Past either limit, a write first waits up to 30 s for a place, so its 503 can take 60 s. It gets 503 at once if the copy is running out of connections.

**Damaged menus.** A menu is *intact* if no button is there twice or outside its page's slots, its pages are in order and each has a slot that "More" could take, and every pin and category has its button. This is checked on every change, since an edit by hand in SQL can break it. Until it's repaired in SQL, each change that reaches that store fails with 500, and the log names the store. A change to the catalog then reaches no store at all. But a promotion only skips that store, and a new name, code or picture isn't stopped.

## What's proved and what's only tested
Nearly all of the proofs are of src/layout, which works out a store's next menu from its last menu, its range and a change. They take each pace as given, and are about the menu that's worked out. The main claims are on `changes.apply`, in the words of src/layout/promises.stet.

### Proved
These hold for **every change** to an intact menu.
- Unless it refuses a pin, a promotion or a refresh, the layout gives a menu, and that's intact too. It can only panic if a page id, or a category's pace, would pass 2^63.
- Every product in the range has exactly one button, and no other has any. Unless it's pinned, that's at home or in its own category. A product that has a button is never moved onto another category's page.
- Every page has the store's number of slots, and something on it besides "More". It has "More" just if another page follows it. Every category button opens a page, and every category with pages has one button, on a home page.
- A pinned button keeps its page and slot, and takes no more taps, until the store moves or unpins it or its product leaves the range. The category button that leads to it stays put too.
- A new pin is where it was asked for, and a survivor inherits a pin and its slot just as described above. No other pin appears.
- A button that stays on its page stays in its slot. One is only pushed back if its page is left full, and every button there has at least its pace, apart from "More", pins and the categories that lead to them. This leaves out the buttons that the change itself moves: a product that's pinned to a given slot, the button in its way, a survivor that takes over a slot, and swapped buttons.

A **promotion** that isn't refused pins the product in that slot, one tap away, and moves no pin. Each store that's found to sell the product is in just one of the reply's lists, and no other store is in either. A store is only under `pinned` if the try there reported no failure, and a try that reports a refusal has saved no menu and logged no move.

A **refresh** mends nothing, so it and a preview first check that the menu has no dead end or misplaced product. It's then refused as `bad_swap` just if a swap breaks the rules, and otherwise as `no_saving` just if one saves nothing. Any other makes exactly its swaps, and lowers the sum of pace times taps by just what they save. A **preview** has no more swaps than were asked for, and its paces, places, savings and `taps_now` are true. Sent back to the same menu and paces, it's accepted and gives its `taps_after`.

These are proved of **single steps**.
- Laying out the home pages, or one category's, leaves no movable button behind a gap. A button only comes forward to a slot that no newcomer or pushed-back button wants, and only if nothing that could have come instead has a higher pace.
- Each button of an intact menu is given its true page, slot and taps. Comparing two menus lists just the products and categories for which those differ, with where each was and is.
- A failure is only answered with 503 if the server's library says that it had no effect.

As a second defense, separate code checks each new menu's buttons and pins before it's saved, and it's proved that they always pass. Postgres also refuses a product in a range without its button, or the reverse.

### Only tested
- **The finer layout.** Only tests show just when a pin or a promotion is refused, who wins a tie, when a page is folded, whether an unpinned product is at home or in its category, and which slot it gets. The same goes for the other finer rules in NOTES.md, and for the rule that sales alone move nothing.
- **Previews.** Tests show that a preview finds the best swaps.
- **Promotions.** Tests show that one finds every store and acts as a manager's pin would, and that its reply matches what was saved.
- **Saving and sending.** Tests cover how menus, ranges, revisions and moves are saved and sent. They show that a change to the catalog reaches every store or none.
- **Sales.** Tests cover totals, paces, corrections and merged ids.
- **Access.** Tests cover roles and removed accounts, and show that one store can't learn another's range, pins or sales.
- **Races and failures.** Tests cover callers who act at once, crashes and waits. They show that a write which gets 503 has saved nothing.
- **Speed.** Tests lay out the largest menus within a request's time, and preview and refresh the largest without pins. test/real_size.py holds the built server to the 15 ms above.

src/layout/seasons.tests holds long runs of random changes to the rules, and src/chain.tests compares the server with a model. To check everything, run `stet prove --thorough` and then `stet test --thorough --scripts`.
