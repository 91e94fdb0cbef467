// Each person's open connections. Without a limit, one person could take all that the server has,
// and keep out the steward who would revoke their labels.

const max_per_person = 8

pub shared port Seats = Seating { take_for, release }

// A connection's place in its person's count, which is given back however the connection ends.
pub unique type Seat { name: Text, id: Int } cleanup Seats.release(name, id)

pub type Seating { taken: Map<Text, Set<Int>> = Map(), next_id: Int = 0 }
  claim every _, ids in @taken { ids.size <= max_per_person }

pub fn Seating.new() -> Seating { Seating {} }

pub fn Seating.take_for(edit self, name: Str) -> Seat? {
  // **Rule 16.** Only a person's own connections can turn them away.
  claim (result is none) == ((old @taken).get(name) is some(ids) and ids.size == max_per_person)
  claim if result is some(seat) {
    seat.name == name and @taken.get(name) is some(ids) and ids.has(seat.id)
  }

  edit ids = @taken.get_or_insert(name, Set())
  if ids.size >= max_per_person { return none }
  id = @next_id
  ids.add(id)
  @next_id += 1
  Seat { name, id }
}

// It goes by id, since a cleanup may run twice.
pub fn Seating.release(edit self, name: Str, id: Int) {
  if edit @taken.get(name) is some(ids) { ids.swap_remove(id) }
}
