// A client with no token needs a seat to be served, and there are fewer seats than connections. So
// however many such clients stay, there's room for a fact-checker to come and correct a verdict.
import ./places { Places }

pub shared port Seats = Places { has_room, occupy, release }

// It's given back when it's dropped, however the connection ends.
pub unique type Seat { id: Int } cleanup Seats.release(id)

// How many of these connections are kept for fact-checkers. That's well under the eighth that the
// listener keeps for addresses with few connections, which newsrooms should still be able to use.
pub fn checkers_share(connections: Int) -> Int { connections.ceil_div(32) }

pub fn for_connections(max_connections: Int) -> Places {
  Places(max_connections - checkers_share(max_connections))
}

pub fn take_seat() -> Seat? {
  if Seats.has_room() { Seat { id: Seats.occupy() } } else { none }
}
