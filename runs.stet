// Cleans the text of one run, given what lies on either side of it.
import ./roles { Mode, Role, role_of }

// `before` is the role of whatever comes just before the run, and `after` is that of the first
// thing after it that isn't a space.
pub data Surroundings { before: Role, after: Role }

pub fn clean(text: Str, mode: Mode, around: Surroundings) -> Text {
  var kept = List<u8>(), previous = around.before
  kept.reserve(text.size)
  for at, byte in text.bytes {
    role = role_of(byte, mode)

    // Only the first space of a gap looks ahead, so a long gap takes linear time.
    if role != :space {
      kept.push(byte)
    } else if previous == :content
        and role_past_spaces(text.bytes[at + 1..], mode, around.after) == :content {
      kept.push(' ')
    }

    previous = role
  }

  kept.into_text() else panic("only ASCII was removed or replaced, so the text is still UTF-8")
}

// The role of the first byte that isn't a space, or `after` if there's none.
pub fn role_past_spaces(bytes: [u8], mode: Mode, after: Role) -> Role {
  for byte in bytes {
    role = role_of(byte, mode)
    if role != :space { return role }
  }

  after
}
