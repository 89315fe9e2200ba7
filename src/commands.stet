// Reads what a visitor types.
import ./company { Name }
import ./refusal { Refusal }

// What a visitor asks of the room.
pub type Request = help | who | show | show_next | hush | listen

pub type Command = room(Request) | quit

pub const help = """
  show, show next      see this verse, or the draft of the next one
  hush, listen         stop the beats while you type, and start them again
  who                  see who is here
  quit                 go home
  """

pub fn parse_name(line: [u8]) -> Name? { Name.of((try line.utf8()).trim().lower_ascii()) }

pub fn parse(line: [u8]) -> Command {
  text = line.utf8() else fail Refusal.unknown_command
  lowered = text.lower_ascii()
  match lowered.words().list() {
    ["help"] => :room(:help)
    ["who"] => :room(:who)
    ["show"] => :room(:show)
    ["show", "next"] => :room(:show_next)
    ["hush"] => :room(:hush)
    ["listen"] => :room(:listen)
    ["quit"] => :quit
    else => fail Refusal.unknown_command
  }
}
