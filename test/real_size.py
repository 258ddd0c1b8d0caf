#!/usr/bin/env python3
"""Runs two copies of the built server on one database: the largest menus, a large chain, a race."""
import http.client
import json
import os
import random
import subprocess
import threading
import time
import urllib.error
import urllib.request
from concurrent.futures import ThreadPoolExecutor
from contextlib import contextmanager
from datetime import datetime, timedelta, timezone

TOKEN = "a-token-for-this-test-only"
PORTS = [int(os.environ["PORT"]), int(os.environ["PORT"]) + 1]
MAX_RANGE = 2000
SIDES = ["forward", "back"]


def send(method, path, body=None, port=PORTS[0]):
    request = urllib.request.Request(
        f"http://127.0.0.1:{port}{path}",
        None if body is None else json.dumps(body).encode(),
        {"Authorization": f"Bearer {TOKEN}", "Content-Type": "application/json"},
        method=method,
    )
    try:
        with urllib.request.urlopen(request, timeout=300) as reply:
            return reply.status, json.loads(reply.read() or "null")
    except urllib.error.HTTPError as refusal:
        return refusal.code, refusal.read()


def call(method, path, body=None, port=PORTS[0]):
    status, reply = send(method, path, body, port)
    assert status < 300, (method, path, status, reply)
    return reply


def send_with_late_body(method, path, body, port):
    connection = http.client.HTTPConnection("127.0.0.1", port, timeout=300)
    encoded = json.dumps(body).encode()
    headers = {"Authorization": f"Bearer {TOKEN}", "Content-Length": len(encoded)}
    connection.request(method, path, headers=headers)
    time.sleep(0.02)
    connection.send(encoded)
    with connection.getresponse() as reply:
        return reply.status


@contextmanager
def timed(what):
    start = time.monotonic()
    yield
    print(f"{time.monotonic() - start:6.2f} s  {what}", flush=True)


def seconds_for(action):
    start = time.monotonic()
    action()
    return time.monotonic() - start


def wait_until_up(port):
    for _ in range(600):
        try:
            return send("GET", "/stores", port=port)
        except OSError:
            time.sleep(0.1)
    raise SystemExit("the server didn't start")


def new_category(name):
    return call("POST", "/categories", {"name": name})["id"]


def new_product(code, category, **more):
    body = {"name": code, "code": code, "category_id": category, **more}
    return call("POST", "/products", body)["id"]


def sell_at_random(store, products):
    sales = [{"product_id": each, "count": random.randrange(1_000_001)} for each in products]
    call("POST", f"/stores/{store}/sales", {"sales": sales})


def new_store(slots, products):
    store = call("POST", "/stores", {"name": "Store", "slots_per_page": slots})["id"]
    sell_at_random(store, products)
    call("PATCH", f"/stores/{store}/range", {"add": products})
    return store


def taps_by_pressing(menu):
    """Presses every button, and returns the taps that each product took."""
    unvisited = {page["id"]: page["buttons"] for page in menu["pages"]}
    to_visit = [(page["id"], 1) for page in menu["pages"][:1]]
    found = {}
    while to_visit:
        page, taps = to_visit.pop()
        buttons = unvisited.pop(page)
        slots = {button["slot"] for button in buttons}
        assert len(slots) == len(buttons) and slots <= set(range(menu["slots_per_page"]))
        assert any(button["kind"] != "more" for button in buttons)
        for button in buttons:
            if button["kind"] == "product":
                assert button["product_id"] not in found
                found[button["product_id"]] = taps
            else:
                to_visit.append((button["opens_page"], taps + 1))

    assert not unvisited
    return found


def taps_told(reply):
    return {line["product_id"]: line["at"]["taps"] for line in reply["products"]}


def reachable_products(store):
    found = taps_by_pressing(call("GET", f"/stores/{store}/menu"))
    assert found == taps_told(call("GET", f"/stores/{store}/taps"))
    return set(found)


def watch(store, is_over):
    """Reads a store while it's being changed. Each revision has to mean just one set of taps."""
    by_revision = {}
    while not is_over.is_set():
        for path, taps_in in [("menu", taps_by_pressing), ("taps", taps_told)]:
            reply = call("GET", f"/stores/{store}/{path}")
            taps = taps_in(reply)
            assert by_revision.setdefault(reply["revision"], taps) == taps, reply
    assert len(by_revision) > 1


def refresh(store):
    """Sends the largest preview back, and returns how many swaps it had."""
    preview = call("GET", f"/stores/{store}/refresh?swaps=50")
    swaps = [
        {side: {key: swap[side]["at"][key] for key in ["page_id", "slot"]} for side in SIDES}
        for swap in preview["swaps"]
    ]
    call("POST", f"/stores/{store}/refresh", {"revision": preview["revision"], "swaps": swaps})
    lines = call("GET", f"/stores/{store}/taps")["products"]
    assert sum(line["pace"] * line["at"]["taps"] for line in lines) == preview["taps_after"]
    return len(swaps)


def promote(product, slot):
    return call("POST", f"/products/{product}/promote", {"slot": slot})


def promote_everywhere(product, slot, stores):
    assert promote(product, slot) == {"pinned": sorted(stores), "skipped": []}


def largest_menus(what, products):
    spare = products.pop()
    for slots in [3, 200]:
        with timed(f"lay out {what}, {slots} to a page"):
            store = new_store(slots, products)
        assert send("PATCH", f"/stores/{store}/range", {"add": [spare]})[0] == 409
        with timed("  read its menu and taps"):
            assert reachable_products(store) == set(products)
        sell_at_random(store, products)
        with timed("  preview and make 50 swaps"):
            assert refresh(store) == 50
        with timed("  promote one"):
            assert store in promote(products[slots], 0)["pinned"]
        with timed("  drop a third of them"):
            call("PATCH", f"/stores/{store}/range", {"remove": products[::3]})
        assert reachable_products(store) == set(products) - set(products[::3])


def many_pins(products):
    """The products are two to a category. The pins go in first, while the menu is small."""
    pinned, others = products[850:1000] + products[1850:], products[:850] + products[1000:1850]
    store = new_store(200, pinned)
    for product in pinned:
        call("POST", f"/stores/{store}/pins", {"product_id": product})
    with timed("add 1,700 products to 300 pinned ones, 200 to a page"):
        call("PATCH", f"/stores/{store}/range", {"add": others})
    with timed("  remove one from the catalog"):
        call("DELETE", f"/products/{others.pop()}")
    with timed("  promote one"):
        assert store in promote(others[1], 198)["pinned"]
    with timed("  unpin one"):
        call("DELETE", f"/stores/{store}/pins/{pinned[0]}")
    assert reachable_products(store) == {*pinned, *others}


def largest_corrections(products):
    """Each body is nearly as large as it may be."""
    store, day = new_store(12, []), str(datetime.now(timezone.utc).date())

    def report(count):
        sales = [{"product_id": each, "count": count} for each in products]
        return send("POST", f"/stores/{store}/sales", {"day": day, "sales": sales})[0]

    assert report(1_000_000) == 200
    with timed(f"take back the counts of {len(products):,} products"):
        assert report(-999_999) == 200
    with timed("  and refuse to take back more"):
        assert report(-2) == 409
    with timed("  drop 35,000 ids that it doesn't sell"):
        change = {"add": products[:MAX_RANGE], "remove": list(range(20_000, 55_000))}
        call("PATCH", f"/stores/{store}/range", change)
    assert {line["sales"] for line in call("GET", f"/stores/{store}/taps")["products"]} == {1}


def large_chain(products, category):
    with timed("open 200 stores of 200 products"), ThreadPoolExecutor(4) as pool:
        stores = list(pool.map(lambda _: new_store(12, products), range(200)))
    with timed("  add a product to them all"):
        added = new_product("launch", category, store_ids=stores)
    with timed("  promote it"):
        promote_everywhere(added, 0, stores)
    with timed("  promote it to another slot, which they all skip"):
        assert [each["store_id"] for each in promote(added, 1)["skipped"]] == sorted(stores)
    with timed("  merge one"):
        call("POST", f"/products/{products.pop()}/merge", {"into": added})
    with timed("  remove one"):
        call("DELETE", f"/products/{products.pop()}")
    for store in stores[::20]:
        assert reachable_products(store) == {added, *products}


def year_of_sales(products, categories):
    stores = [new_store(12, products) for _ in range(8)]
    today = datetime.now(timezone.utc).date()

    def report_a_year(store):
        for age in reversed(range(365)):
            sales = [{"product_id": each, "count": random.randrange(1, 99)} for each in products]
            day = str(today - timedelta(days=age))
            call("POST", f"/stores/{store}/sales", {"day": day, "sales": sales})

    with timed("report a year of 300 products' sales in 8 stores"), ThreadPoolExecutor(4) as pool:
        list(pool.map(report_a_year, stores))

    changes = {
        "add": lambda i: new_product(f"launch{i}", categories[0], store_ids=stores),
        "move": lambda i: call("PATCH", f"/products/{products[i]}", {"category_id": categories[-1]}),
        "promote": lambda i: promote_everywhere(products[100 + i], i, stores),
        "merge": lambda i: call("POST", f"/products/{products.pop()}/merge", {"into": products[i]}),
        "remove": lambda _: call("DELETE", f"/products/{products.pop()}"),
    }
    for name, change in changes.items():
        # The best of several, since the machine may be busy with something else.
        each_store = min(seconds_for(lambda: change(i)) for i in range(9)) / len(stores)
        print(f"{1000 * each_store:6.2f} ms   {name} one, for each store", flush=True)
        assert each_store < 0.015


def reads_during_a_merge(products):
    """On the copy that has one core, since an idle core would make room for the reads anyway."""
    port = PORTS[1]

    def open_store(_):
        store = call("POST", "/stores", {"name": "Store", "slots_per_page": 12})["id"]
        call("PATCH", f"/stores/{store}/range", {"add": products})
        return store

    with timed("open 1,000 stores of 300 products"), ThreadPoolExecutor(4) as pool:
        stores = list(pool.map(open_store, range(1000)))

    merged, survivor = products[:2]
    report = {"sales": [{"product_id": each, "count": 1} for each in (merged, survivor)]}
    paths = [f"/stores/{stores[0]}/{part}" for part in ["menu", "taps", "moves", "refresh"]]
    before = [call("GET", path) for path in paths]
    account = {"name": "Buyer", "role": "head_office"}
    lock_free = [
        ("POST", "/stores", {"name": "Store", "slots_per_page": 12}),
        ("POST", "/accounts", account),
        ("DELETE", f"/accounts/{call('POST', '/accounts', account)['id']}", {}),
    ]
    reporting = stores[:900]  # Well over the server's 512 slots for short requests.
    with timed("  merge one, while 900 of them report sales"), ThreadPoolExecutor(901) as pool:
        writes = [pool.submit(send, "POST", f"/products/{merged}/merge", {"into": survivor}, port)]
        time.sleep(0.3)
        writes += [pool.submit(send, "POST", f"/stores/{s}/sales", report, port) for s in reporting]
        time.sleep(0.3)
        with timed("    meanwhile, read a menu, its taps, its moves and a preview"):
            during = [call("GET", path, port=port) for path in paths]
        assert not writes[0].done() and during == before, "the reads waited for the merge"
        with timed("    and add a store, add an account and remove one, each with a late body"):
            assert [send_with_late_body(*each, port) for each in lock_free] == [201, 201, 204]
        assert not writes[0].done(), "the writes that take no lock waited for the merge"
        assert {write.result()[0] for write in writes} == {200}

    for store in reporting:
        lines = call("GET", f"/stores/{store}/taps")["products"]
        sold = {line["product_id"]: line["sales"] for line in lines if line["sales"]}
        assert sold == {survivor: 2}


def race(products):
    store = new_store(4, products[:20])

    def act(seed):
        rng = random.Random(seed)
        one, other = rng.sample(products, 2)
        [(method, path, body, allowed)] = rng.choices([
            ("PATCH", f"/stores/{store}/range", {"add": [one], "remove": [other]},
             {200, 422, "merged_product"}),
            ("POST", f"/stores/{store}/sales", {"sales": [{"product_id": one, "count": 9}]}, {200}),
            ("POST", f"/stores/{store}/pins", {"product_id": one}, {200, 409}),
            ("POST", f"/products/{one}/merge", {"into": other}, {200, 404, 422}),
            ("DELETE", f"/products/{one}", None, {204, 404}),
            ("POST", f"/products/{one}/promote", {"slot": rng.randrange(4)}, {200, 404}),
        ], weights=[20, 10, 10, 1, 1, 3])
        status, reply = send(method, path, body, rng.choice(PORTS))
        if method == "PATCH" and status == 409:
            status = json.loads(reply)["code"]
        assert status in allowed, (method, path, status, reply)

    is_over = threading.Event()
    with timed("600 changes through both copies at once"), ThreadPoolExecutor(13) as pool:
        watcher = pool.submit(watch, store, is_over)
        try:
            list(pool.map(act, range(600)))
        finally:
            is_over.set()
        watcher.result()
    sold = call("GET", f"/stores/{store}/range")["items"]
    assert reachable_products(store) == {product["id"] for product in sold}


def main():
    random.seed(1)
    categories = [new_category(f"Category {i}") for i in range(MAX_RANGE // 2)]
    longest = {"name": "🍎" * 100, "picture": "p" * 2000}
    numbers = range(MAX_RANGE + 1)
    largest_menus(
        "2,000 products in one category",
        [new_product(f"a{i}", categories[0], **longest) for i in numbers],
    )
    paired = [new_product(f"b{i}", categories[i % len(categories)]) for i in numbers]
    largest_menus("2,000 products in 1,000 categories", paired[:])
    many_pins(paired[:MAX_RANGE])
    largest_corrections([new_product(f"g{i}", categories[0]) for i in range(6000)])
    large_chain([new_product(f"c{i}", categories[i % 10]) for i in range(200)], categories[0])
    year_of_sales([new_product(f"f{i}", categories[i % 10]) for i in range(300)], categories[:10])
    reads_during_a_merge([new_product(f"e{i}", categories[i % 10]) for i in range(300)])
    race([new_product(f"d{i}", categories[i % 6]) for i in range(60)])


servers = [
    subprocess.Popen(
        [os.environ["PROGRAM"]],
        env={**os.environ, "PORT": str(port), "ADMIN_TOKEN": TOKEN, **settings},
        stderr=open(f"server-{port}.log", "w"),
    )
    for port, settings in zip(PORTS, [{}, {"STET_CORES": "1"}])
]
try:
    for port in PORTS:
        wait_until_up(port)
    main()
finally:
    for server in servers:
        server.terminate()
        server.wait()
