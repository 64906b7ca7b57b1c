// Says what each character means to the whitespace around it.
import ./rule

// How a run treats its own whitespace.
pub type Mode = collapsible | line_preserving | preformatted

// What the caller chose, for the whole document.
pub data Options { trim_lines: Bool = false, join_cjk_lines: Bool = false }

// A space may be removed. Content is never removed, and a space can survive beside it. An edge is
// never removed either, and no space survives beside it.
//
// The others only arise when lines are joined, and are kinds of content. `cjk` is a Chinese or
// Japanese character, and `shared_mark` is punctuation that they share with other scripts. Each is
// wrapped when it's seen from before a collapsible line break.
pub type Role = space | content | edge | cjk | shared_mark | wrapped_cjk | wrapped_mark

// The same role, with no regard to script.
pub fn Role.basic(self) -> Role {
  if self is :space | :edge { self } else { :content }
}

// The role of the character that this byte is part of.
pub inline fn role_at(text: Str, at: Size, mode: Mode, options: Options) -> Role {
  require at < text.size

  claim result == rule.cell_at(text.bytes, at, mode, options).role

  if options.join_cjk_lines and joining_role_at(text, at) is some(role) { return role }
  role_of(text.bytes[at], mode, options.trim_lines)
}

// Whitespace is all ASCII, so UTF-8 can be judged a byte at a time: each byte of a longer character
// is content. `role_at` tells the kinds of content apart.
pub table role_of(byte: u8, mode: Mode, trim_lines: Bool) -> Role {
  '\n' or '\r'          | :collapsible                     | _    => :space
  '\n' or '\r'          | _                                | true => :edge
  ' ' or '\t' or '\x0c' | :collapsible or :line_preserving | _    => :space
  _                     | _                                | _    => :content
}

fn joining_role_at(text: Str, at: Size) -> Role? {
  require at < text.size

  claim result == rule.joining_role_at(text.bytes, at)

  // A character is at most four bytes long, and can only be decoded from the first.
  for start in reverse max(at - 3, 0)..at + 1 {
    invariant every later in start..at + 1 { not utf8_whole(text.bytes, later) }

    if text.bytes.decode_char(start) is some((char, _)) {
      prove Int(char) == utf8_point(text.bytes, start)
      prove is_utf8(text.bytes)
      return joining_role(Int(char))
    }
  }

  none
}

// It's none for a character that a line is never joined at.
table joining_role(code_point: Int) -> Role? {
  0x3000..=0x30ff     => :cjk          // Punctuation and kana
  0x3400..=0x9fff     => :cjk          // Ideographs
  0xf900..=0xfaff     => :cjk          // Compatibility ideographs
  0xff01..=0xff9f     => :cjk          // Full-width forms and half-width kana
  0x2_0000..=0x3_ffff => :cjk          // Rarer ideographs
  0xe_0100..=0xe_01ef => :cjk          // Variation selectors for ideographs
  0xb7                => :shared_mark  // Middle dot
  0x200b              => :shared_mark  // Zero-width space
  0x2014 or 0x2015    => :shared_mark  // Dashes
  0x2018 or 0x2019    => :shared_mark  // Single quotes
  0x201c or 0x201d    => :shared_mark  // Double quotes
  0x2025 or 0x2026    => :shared_mark  // Ellipses
  else                => none
}
