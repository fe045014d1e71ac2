// A terminal sends an arrow as Esc, `[` or `O`, and a capital. If a slow link splits those, the
// library reads them as separate keys, so this keeps track of how much of such a code has come.
import extra/tui { Event }

pub type KeyCode = not_begun | after_escape | awaiting_capital

// Returns whether this event is the capital that ends a code, and so isn't a letter.
pub fn KeyCode.read(edit self, event: Event) -> Bool {
  ends_code = self is :awaiting_capital and event is :key(:char('A'..='Z'), :plain)
  self = match event {
    :key(:escape, :plain) => :after_escape
    :key(:char('[' | 'O'), :plain) if self is :after_escape => :awaiting_capital
    // The library takes an Esc that arrives along with the next byte for Alt.
    :key(:char('[' | 'O'), :alt) => :awaiting_capital
    else => :not_begun
  }

  ends_code
}
