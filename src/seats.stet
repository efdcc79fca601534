// A client with no token needs a seat to be served, and there are fewer seats than connections. So
// however many such clients stay, there's room for a fact-checker to come and correct a verdict.
// room.stet says how many seats there are.
import ./places { Places }

pub shared port Seats = Places { has_room, occupy, release }

// It's given back when it's dropped, however the connection ends.
pub unique type Seat { id: Int } cleanup Seats.release(id)

pub fn take_seat() -> Seat? {
  if Seats.has_room() { Seat { id: Seats.occupy() } } else { none }
}
