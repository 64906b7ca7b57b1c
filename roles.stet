// Says what each character means to the whitespace around it.

// How a run treats its own whitespace.
pub type Mode = collapsible | line_preserving | preformatted

// What the caller chose, for the whole document.
pub data Options { trim_lines: Bool = false }

// A space may be removed. Content is never removed, and a space can survive beside it. An edge is
// never removed either, and no space survives beside it.
pub type Role = space | content | edge

// Whitespace is all ASCII, so UTF-8 can be judged a byte at a time: each byte of a longer character
// is content.
pub table role_of(byte: u8, mode: Mode, trim_lines: Bool) -> Role {
  '\n' or '\r'          | :collapsible                     | _    => :space
  '\n' or '\r'          | _                                | true => :edge
  ' ' or '\t' or '\x0c' | :collapsible or :line_preserving | _    => :space
  _                     | _                                | _    => :content
}
