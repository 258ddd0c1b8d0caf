// A write that waits for a lock holds a database connection, and a catalog change can keep it
// waiting for a long time. So only a few writes get that far, and the rest wait their turn here,
// where they hold nothing that another request needs.
import error
import json
import settings
import type_parts
import server/db { Tx }
import server/http { Input }
import server/marks
import server/repeats
import server/row_ids
import server/slots
import server/verbs { Caller, Outcome }

// 30 s is the default too, but a route that sets its own limit doesn't use the server's slots for
// short requests, which reads need.
pub const may_wait = http.Options { time_limit: 30s }
pub const across_stores = http.Options { time_limit: 5m }

// The library doesn't let transactions use these.
const reserved_connections = 2

// That leaves one for a write, and one for a read.
pub const min_connections = reserved_connections + 2

// Writes may have half of the connections that transactions can use.
pub data Pool { connections: Int }

// Like `router.change`, for a route whose caller takes a lock. `options` is one of those above.
//
// The wait has to be inside the route, where its body has arrived and its time limit has begun. In
// an `http.Order`, it would count among the few requests that an account may have on their way in.
pub fn change<W: Caller<Text>, A: record of Input, O: row_ids.Searchable + Outcome of db.Recorded>(
  edit router: http.Router<Text>,
  options: http.Options,
  route: Route<W, A>,
  handler: pure fn(W, edit Tx, ..A) -> O fails error.Error | json.Error allowing marks.InTx,
) {
  from handler

  router.with(options, group => group.writes(route.planned, call => {
    W.enter(call.verified(), call.request)
    key = repeats.key_sent(call)
    at_once = (settings.Given<Pool>.get().connections - reserved_connections) / 2

    // The route's time limit ends the wait.
    slots.run_when_free("writes", () => at_once, forever, () => {
      verbs.change_once<http.Router<Text>, W, A, O>(call, key, :optional, (caller, edit tx) => {
        handler(caller, edit tx, ..call.inputs<A>())
      })
    }) else fail error.unavailable("A write ran out of time while it waited for its turn.")
  }))
}

// A method and a path, which are checked against what the caller and the handler read.
pub type Route<W: Caller<Text>, A> { planned: read http.Planned<http.Writes, W.By> }

pub Route<W: Caller<Text>, A: record of Input> is FromLiteral<()> {
  fn plan(pieces: [Str], _known: [type_parts.Nothing?]) -> http.Planned<http.Writes, W.By>
      fails type_parts.Refused {
    http.plan<http.Writes, Text, W.By>(
      pieces[0],
      W.checks,
      http.taken_by<A>,
      http.taken_by<W.Given>,
      W.role,
    )
  }

  fn fill(planned: http.Planned<http.Writes, W.By>, .._holes: ()) -> Route<W, A> {
    Route { planned }
  }
}
