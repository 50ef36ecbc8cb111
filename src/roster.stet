// Who is connected, for previews and for the limit on games. It isn't saved.
import shared_state { SharedState, Table, Visitor }
import ./player { Player }

// One connection. The player is shared so that a copy of the whole roster is cheap.
pub data Presence { player: Frozen<Player>, is_in_level: Bool }

pub shared port Roster = SharedState<Seats>

pub type Seats { taken: Table<Int, Presence> = Table(), last_id: Int = 0 }

fn Seats.visit_tables(edit self, edit visitor: Visitor) { @taken.visit(edit visitor) }

pub fn new() -> SharedState<Seats> { shared_state.new(Seats {}, Seats.visit_tables) }

// A connection is on the roster for as long as its task has this, however that task ends.
pub unique type Seat { id: Int } cleanup leave(id)

pub fn join(presence: Presence) -> Seat {
  id = shared_state.change(Roster, (seats, _) => {
    seats.last_id += 1
    seats.taken.put(seats.last_id, presence)
    seats.last_id
  })

  Seat { id }
}

pub fn Seat.update(self, presence: Presence) {
  shared_state.change(Roster, (seats, _) => seats.taken.put(@id, presence))
}

fn leave(id: Int) {
  shared_state.change(Roster, (seats, _) => seats.taken.remove(id))
}

pub fn size() -> Size { shared_state.read(Roster, seats => seats.taken.size()) }

pub fn everyone() -> List<Presence> {
  shared_state.read(Roster, seats => seats.taken.keys().map(id => copy seats.taken.at(id)))
}
