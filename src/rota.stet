// Whose turn it is to lead. Seated singers wait in line, and whoever is at the front leads.
import ./company { Name }

pub const verses_per_turn = 3

pub type Rota {
  pub readonly line: List<Name> = [],
  pub readonly verses_led: Int = 0,  // how many verses have begun under this leader
}
  claim 0 <= @verses_led <= verses_per_turn
  claim every name in @line { @line.count(other => other == name) == 1 }

  // Nobody's turn is ever put off.
  claim every method { @is_closer_by(old self, 0) }

pub fn Rota.new() -> Rota { Rota {} }

pub fn Rota.leader(self) -> Name? {
  claim result == @line.get(0)

  @line.first()
}

// How many more verses have to begin before the singer at this place in line leads.
pub spec fn Rota.wait_at(self, place: Int) -> Int {
  if place == 0 { 0 } else { place * verses_per_turn + 1 - @verses_led }
}

// Everyone who was waiting to lead and is still in line has at least `verses` fewer to wait.
pub spec fn Rota.is_closer_by(self, before: Rota, verses: Int) -> Bool {
  every was in 1..before.line.size {
    every place in 0..@line.size {
      if @line[place] == before.line[was] { @wait_at(place) <= before.wait_at(was) - verses }
    }
  }
}

// Whoever was leading still is, and has as much of their turn left.
pub spec fn Rota.is_same_turn(self, before: Rota) -> Bool {
  before.line.is_empty() or (@leader() == before.leader() and @verses_led == before.verses_led)
}

// Someone who is already in line keeps their place.
pub fn Rota.enter(edit self, name: Name) {
  // Nobody jumps the line.
  claim @line == if (old @line).has(name) { old @line } else { old @line + [name] }
  claim @verses_led == if (old @line).is_empty() { 0 } else { old @verses_led }

  if @line.is_empty() { @verses_led = 0 }
  if not @line.has(name) { @line.push(name) }
}

pub fn Rota.withdraw(edit self, name: Name) {
  claim @line == (old @line).filter(other => other != name)
  claim @verses_led == if old @leader() == name { 0 } else { old @verses_led }

  if @leader() == name { @verses_led = 0 }
  @line.retain(other => other != name)

  // A name is in line only once, so those behind it move up by exactly one place.
  spec before = old @line
  prove if before.find(name) is some(place) { @line == before[..place] + before[place + 1..] }
  prove before.has(name) or @line == before
}

pub fn Rota.begin_verse(edit self) {
  // Every verse brings each waiting singer's turn closer.
  claim every place in 1..(old @line).size {
    if old @verses_led < verses_per_turn {
      @line[place] == (old @line)[place] and @verses_led == old @verses_led + 1
    } else {
      @line[place - 1] == (old @line)[place]
    }
  }

  claim @is_closer_by(old self, 1)

  // Nobody drops out of the line.
  claim is_permutation(@line, old @line)

  if @verses_led < verses_per_turn {
    @verses_led += 1
  } else if not @line.is_empty() {
    last_leader = @line.remove(0)
    @line.push(last_leader)
    @verses_led = 1
  }
}
