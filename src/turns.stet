// A write that waits for a lock holds a database connection, and a catalog change can keep it
// waiting for a long time. So only a few writes get that far, and the rest wait their turn here,
// where they hold nothing that a read needs.
import error
import server/http
import server/slots

// Add each route that takes a lock under one of these. 30 s is the default too, but a route that
// sets its own limit doesn't use the server's slots for short requests, which reads need.
pub const may_wait = http.Options { time_limit: 30s }
pub const across_stores = http.Options { time_limit: 5m }

// The library doesn't let transactions use these.
const reserved_connections = 2

// That leaves one for a write, and one for a read.
pub const min_connections = reserved_connections + 2

// Writes may have half of the connections that transactions can use.
pub data WritesInTurn { connections: Int, max_body: Size }

pub WritesInTurn is http.Order<Text> {
  fn answer(self, edit arrived: http.Arrived<Text>, steps: http.OrderSteps<Text>) -> http.Response {
    arrived.require_path()
    route = arrived.require_route()
    if not route.writes or takes_no_lock(arrived.pattern(route)) {
      return arrived.run(steps, route)
    }

    // Neither a stranger nor a slow body gets to hold a turn. If the body is too large, `run` says
    // so, unless it has a better reason to refuse.
    arrived.require_caller()
    arrived.read_body(steps, @max_body) catch _ { return arrived.run(steps, route) }

    // The route's time limit ends the wait.
    at_once = (@connections - reserved_connections) / 2
    slots.run_when_free("writes", () => at_once, forever, () => arrived.run(steps, route))
      else fail error.unavailable("A write ran out of time while it waited for its turn.")
  }
}

// These needn't wait for the catalog, and removing an account mustn't.
fn takes_no_lock(pattern: Str) -> Bool { pattern is "/stores" | "/accounts" | "/accounts/:id" }
