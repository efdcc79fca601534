// Counts the holders of something that only so many may have at once. Each place has an id, since a
// cleanup can run twice, and mustn't then free somebody else's.

pub type Places { capacity: Int, taken: Set<Int> = Set(), last_id: Int = 0 }

pub fn Places.new(capacity: Int) -> Places { Places { capacity } }

pub fn Places.has_room(self) -> Bool { @taken.size < @capacity }

// Returns the new place's id. It doesn't ask whether there's room.
pub fn Places.occupy(edit self) -> Int {
  @last_id += 1
  @taken.add(@last_id)
  @last_id
}

pub fn Places.release(edit self, id: Int) { @taken.swap_remove(id) }
