// The people who are present.
import ./refusal { Refusal }

pub const max_name_size = 16

// Everyone sees a name, so it can't hold anything that would pass for the server's own words.
pub type Name = Text
  where 1 <= it.size <= max_name_size and it.bytes.all(byte => byte is 'a'..='z' | '0'..='9')

pub data Visitor {
  name: Name,
  is_listening: Bool = true,  // whether they're sent each beat
}

pub type Company { pub readonly visitors: List<Visitor> = [] }

pub fn Company.new() -> Company { Company {} }

pub fn Company.arrive(edit self, name: Name) {
  if @visitors.any(visitor => visitor.name == name) { fail Refusal.name_taken }
  @visitors.push(Visitor { name })
}

pub fn Company.depart(edit self, name: Name) { @visitors.retain(visitor => visitor.name != name) }

fn Company.position(self, name: Name) -> Size {
  @visitors.find_where(visitor => visitor.name == name)
    else panic("a visitor is here until they depart")
}

pub fn Company.set_listening(edit self, name: Name, is_listening: Bool) {
  @visitors[@position(name)].is_listening = is_listening
}
