// The state that all connections share. Each change tells the visitors about itself before it
// commits, so they all hear of changes in the same order.
import shared_state { SharedState, Tx }
import ./company { Company, Name }
import ./outboxes { Outboxes }

pub shared port Shared = SharedState<Room>

pub type Room { pub readonly company: Company = Company(), pub outboxes: Outboxes = Outboxes() }

fn Room.visit_tables(edit self, edit visitor: shared_state.Visitor) {
  @outboxes.visit(edit visitor)
}

pub fn new() -> SharedState<Room> { shared_state.new(Room {}, Room.visit_tables) }

pub fn Room.arrive(edit self, edit tx: Tx, name: Name) {
  @company.arrive(name)
  @outboxes.tell_everyone(edit tx, "* {name} comes in.")
  @outboxes.open(name)
  @outboxes.tell(edit tx, name, "Welcome, {name}. Type help to see what you can do.")
}

pub fn Room.depart(edit self, edit tx: Tx, name: Name) {
  @company.depart(name)
  @outboxes.close(name)
  @outboxes.tell_everyone(edit tx, "* {name} goes home.")
}
