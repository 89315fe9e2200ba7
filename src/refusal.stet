// The reasons that a visitor's line can be refused. A refused line changes nothing.

pub type Refusal = unknown_command | name_taken

pub fn Refusal.explanation(self) -> Text {
  match self {
    :unknown_command => "That isn't a command. Type help to see them."
    :name_taken => "Someone here has that name. Try another."
  }
}
