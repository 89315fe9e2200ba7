// Reads what a visitor types.
import ./company { Name }
import ./refusal { Refusal }

pub type Command = help | who | quit

pub const help = """
  who                  see who is here
  quit                 go home
  """

pub fn parse_name(line: [u8]) -> Name? { Name.of((try line.utf8()).trim().lower_ascii()) }

pub fn parse(line: [u8]) -> Command {
  text = line.utf8() else fail Refusal.unknown_command
  lowered = text.lower_ascii()
  match lowered.words().list() {
    ["help"] => :help
    ["who"] => :who
    ["quit"] => :quit
    else => fail Refusal.unknown_command
  }
}
