// Says what each character means to the whitespace around it.
import ./rule

// How a run treats its own whitespace.
pub type Mode = collapsible | line_preserving | preformatted

// What the caller chose, for the whole document.
pub data Options { trim_lines: Bool = false, join_cjk_lines: Bool = false }

// A space may be removed. Content is never removed, and a space can survive beside it. An edge is
// never removed either, and no space survives beside it.
//
// The others only arise when lines are joined, and are kinds of content. `cjk` is a Chinese or
// Japanese character, and `shared_mark` is punctuation that they share with other scripts. Each is
// wrapped when it's seen from before a collapsible line break.
pub type Role = space | content | edge | cjk | shared_mark | wrapped_cjk | wrapped_mark

// The same role, with no regard to script.
pub fn Role.basic(self) -> Role {
  if self is :space | :edge { self } else { :content }
}

// The role of the character that this byte is part of.
pub inline fn role_at(text: Str, at: Size, mode: Mode, options: Options) -> Role {
  require at < text.size

  claim result == rule.cell_at(text.bytes, at, mode, options).role

  if options.join_cjk_lines and is_in_cjk(text, at) { return :cjk }
  role_of(text.bytes[at], mode, options.trim_lines)
}

// Whitespace is all ASCII, so UTF-8 can be judged a byte at a time: each byte of a longer character
// is content. `role_at` tells the kinds of content apart.
pub table role_of(byte: u8, mode: Mode, trim_lines: Bool) -> Role {
  '\n' or '\r'          | :collapsible                     | _    => :space
  '\n' or '\r'          | _                                | true => :edge
  ' ' or '\t' or '\x0c' | :collapsible or :line_preserving | _    => :space
  _                     | _                                | _    => :content
}

fn is_in_cjk(text: Str, at: Size) -> Bool {
  require at < text.size

  claim result == (rule.joining_role_at(text.bytes, at) == Role.cjk)

  // A character is at most four bytes long, and can only be decoded from the first.
  for start in reverse max(at - 3, 0)..at + 1 {
    invariant every later in start..at + 1 { not utf8_whole(text.bytes, later) }

    if text.bytes.decode_char(start) is some((char, _)) {
      prove Int(char) == utf8_point(text.bytes, start)
      prove is_utf8(text.bytes)
      prove text.bytes.is_boundary(start + utf8_width(text.bytes[start]))
      prove at < start + utf8_width(text.bytes[start])
      return is_cjk(Int(char))
    }
  }

  false
}

table is_cjk(code_point: Int) -> Bool {
  0x3000..=0x30ff     => true  // Punctuation and kana
  0x3400..=0x9fff     => true  // Ideographs
  0xf900..=0xfaff     => true  // Compatibility ideographs
  0xff01..=0xff9f     => true  // Full-width forms and half-width kana
  0x2_0000..=0x3_ffff => true  // Rarer ideographs
  else                => false
}
