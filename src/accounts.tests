import keys
import tasks
import server/scenarios
import ./scene { new_account, new_store, office, with_server }

with scenarios
with Keys, keys.KeyChecks = scene.test_keys()

test "an account reaches its own store, until it's removed" {
  with_server(() => {
    (north, south) = (new_store("North"), new_store("South"))
    ann = new_account("ann", "manager", north)
    expect ann.get("/stores/{north}").text_at("name") == "North"
    expect ann.get("/stores/{south}").status() == 404
    expect ann.get("/stores").status() == 403 and ann.get("/accounts").status() == 403
    expect office().get("/stores/{south}").status() == 200
    expect office().get("/stores/99").status() == 404

    expect office().delete("/accounts/{office().get("/accounts").int_at("items.0.id")}").status()
      == 204
    expect ann.get("/stores/{north}").status() == 401
  })
}

test "someone who is removed from head office can't let themselves back in" {
  with_server(() => {
    hal = new_account("hal", "head_office", none)
    statuses = tasks.map_index(2, caller => if caller == 0 {
      hal.with_slow_body(2s).post("/accounts", `{"name":"hal","role":"head_office"}`).status()
    } else {
      scenarios.wait(1s)
      office().delete("/accounts/1").status()
    })

    expect statuses == [401, 204]
    expect office().get("/accounts").int_at("items.size") == 0
  })
}

test "every role but head office belongs to a store" {
  with_server(() => {
    expect new_store("North") == 1
    expect office().post("/accounts", `{"name":"a","role":"manager"}`).status() == 400
    expect office().post("/accounts", `{"name":"a","role":"head_office","store_id":1}`).status()
      == 400
    expect office().post("/accounts", `{"name":"a","role":"manager","store_id":2}`).status() == 422
    expect new_account("hal", "head_office", none).get("/stores").int_at("items.size") == 1
  })
}

test "a page has 3 to 200 slots" {
  with_server(() => {
    expect office().post("/stores", `{"name":"a","slots_per_page":2}`).status() == 400
    expect office().post("/stores", `{"name":"a","slots_per_page":201}`).status() == 400
  })
}
