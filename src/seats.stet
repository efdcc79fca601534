// A client with no token needs a seat to be served, and there are fewer seats than connections. So
// however many such clients stay, there's room for a fact-checker to come and correct a verdict.

pub shared port Seats = Hall { take_seat, release }

pub type Hall { capacity: Int, taken: Set<Int> = Set(), last_id: Int = 0 }

// It's given back when it's dropped, however the connection ends.
pub unique type Seat { id: Int } cleanup Seats.release(id)

// How many of these connections are kept for fact-checkers. That's well under the eighth that the
// listener keeps for addresses with few connections, which newsrooms should still be able to use.
pub fn checkers_share(connections: Int) -> Int { connections.ceil_div(32) }

pub fn Hall.new(max_connections: Int) -> Hall {
  Hall { capacity: max_connections - checkers_share(max_connections) }
}

fn Hall.take_seat(edit self) -> Seat? {
  if @taken.size >= @capacity { return none }
  @last_id += 1
  @taken.add(@last_id)
  Seat { id: @last_id }
}

fn Hall.release(edit self, id: Int) { @taken.swap_remove(id) }
