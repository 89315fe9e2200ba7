// The people who are present, where they sit, and what they like.
import ./refusal { Refusal }
import ./score { Parts, Section }
import ./taste { Liking, Quality, Taste }

pub const max_visitors = 256
pub const max_name_size = 16

// Everyone sees a name, so it can't hold anything that would pass for the server's own words.
pub type Name = Text
  where 1 <= it.size <= max_name_size and it.bytes.all(byte => byte is 'a'..='z' | '0'..='9')

pub data Visitor {
  name: Name,
  seat: Section? = none,
  is_listening: Bool = true,  // whether they're sent each beat
  open: Liking? = none,
  steps: Liking? = none,
}

pub type Company { pub readonly visitors: List<Visitor> = [] }
  // No two visitors have the same name.
  claim every one in 0..@visitors.size {
    every other in 0..one { @visitors[one].name != @visitors[other].name }
  }

pub spec fn Company.has_seated(self, name: Name, section: Section) -> Bool {
  any visitor in @visitors { visitor.name == name and visitor.seat == section }
}

pub spec fn Company.is_seated(self, name: Name) -> Bool {
  any visitor in @visitors { visitor.name == name and visitor.seat is not none }
}

// Everyone but `name` sits where they did.
pub spec fn Company.has_moved_only(self, before: Company, name: Name) -> Bool {
  every other: Name {
    every section: Section {
      other == name or @has_seated(other, section) == before.has_seated(other, section)
    }
  }
}

pub spec fn Company.has_listener(self, name: Name) -> Bool {
  any visitor in @visitors { visitor.name == name and visitor.is_listening }
}

// Everyone but `name` is listening just if they were.
pub spec fn Company.has_hushed_only(self, before: Company, name: Name) -> Bool {
  every other: Name {
    other == name or @has_listener(other) == before.has_listener(other)
  }
}

pub fn Company.new() -> Company { Company {} }

pub fn Company.arrive(edit self, name: Name) {
  if @visitors.any(visitor => visitor.name == name) { fail Refusal.name_taken }
  @visitors.push(Visitor { name })
}

pub fn Company.depart(edit self, name: Name) { @visitors.retain(visitor => visitor.name != name) }

fn Company.position(self, name: Name) -> Size {
  @visitors.find_where(visitor => visitor.name == name)
    else panic("a visitor is here until they depart")
}

pub fn Company.set_listening(edit self, name: Name, is_listening: Bool) {
  @visitors[@position(name)].is_listening = is_listening
}

// ## Seats

// A section has room for any number of singers. With none, the visitor stands aside.
pub fn Company.set_seat(edit self, name: Name, seat: Section?) {
  @visitors[@position(name)].seat = seat
}

pub fn Company.seat_of(self, name: Name) -> Section {
  claim if succeeds { @has_seated(name, result) } else { not @is_seated(name) }

  @visitors[@position(name)].seat else fail Refusal.not_seated
}

pub fn Company.names_in(self, seat: Section?) -> List<Name> {
  @visitors.filter(visitor => visitor.seat == seat).map(visitor => visitor.name)
}

pub fn Company.occupied(self) -> Parts<Bool> {
  score.parts_by(section => @visitors.any(visitor => visitor.seat == section))
}

// ## Preferences

pub fn Company.prefer(edit self, name: Name, quality: Quality, liking: Liking) {
  edit visitor = @visitors[@position(name)]
  match quality {
    :open => visitor.open = liking
    :steps => visitor.steps = liking
  }
}

// Only those who have stated a preference count toward it.
pub fn Company.taste(self) -> Taste {
  Taste {
    open: taste.consensus(@visitors.filter_map(visitor => visitor.open)) else taste.customary.open,
    steps: taste.consensus(@visitors.filter_map(visitor => visitor.steps))
      else taste.customary.steps,
  }
}
