// Cleans the text of one run, given what lies on either side of it.
import ./offsets { OffsetMap }
import ./roles { Mode, Role, role_of }

// `before` is the role of whatever comes just before the run, and `after` is that of the first
// thing after it that isn't a space.
pub data Surroundings { before: Role, after: Role }

pub data CleanedText { text: Text, map: OffsetMap }

pub fn clean(text: Str, mode: Mode, trim_lines: Bool, around: Surroundings) -> CleanedText {
  var kept = List<u8>(), map = OffsetMap.new(text.size), previous = around.before
  kept.reserve(text.size)
  for at, byte in text.bytes {
    role = role_of(byte, mode, trim_lines)

    // Only the first space of a gap looks ahead, so a long gap takes linear time.
    if role != :space {
      kept.push(byte)
      map.keep(at)
    } else if previous == :content
        and role_past_spaces(text.bytes[at + 1..], mode, trim_lines, around.after) == :content {
      kept.push(' ')
      map.keep(at)
    }

    previous = role
  }

  cleaned = kept.into_text() else panic("only ASCII was changed, so the text is still UTF-8")
  CleanedText { text: cleaned, map }
}

// The role of the first byte that isn't a space, or `after` if there's none.
pub fn role_past_spaces(bytes: [u8], mode: Mode, trim_lines: Bool, after: Role) -> Role {
  for byte in bytes {
    role = role_of(byte, mode, trim_lines)
    if role != :space { return role }
  }

  after
}
