// Says what each character means to the whitespace around it.
import ./rule

// How a run treats its own whitespace.
pub type Mode = collapsible | line_preserving | preformatted

// What the caller chose, for the whole document.
pub data Options { trim_lines: Bool = false, join_cjk_lines: Bool = false }

// A space may be removed. Content is never removed, and a space can survive beside it. An edge is
// never removed either, and no space survives beside it.
pub type Role = space | content | edge

// What a character is to a wrap beside it. `cjk` is Chinese or Japanese, and `shared_mark` is
// punctuation that they share with other scripts. With joining off, everything is `other`.
pub type Script = cjk | shared_mark | other

// The character just before some place. It may be a space.
pub data Behind { role: Role, script: Script = :other }

// The first character after some place that isn't a space. It's wrapped if those spaces hold a line
// break. Only joining needs that, so it's left false if the script is `other`.
pub data Ahead { role: Role, script: Script = :other, is_wrapped: Bool = false }

// Whitespace is all ASCII, so UTF-8 can be judged a byte at a time: each byte of a longer character
// is content.
pub table role_of(byte: u8, mode: Mode, trim_lines: Bool) -> Role {
  '\n' or '\r'          | :collapsible                     | _    => :space
  '\n' or '\r'          | _                                | true => :edge
  ' ' or '\t' or '\x0c' | :collapsible or :line_preserving | _    => :space
  _                     | _                                | _    => :content
}

// The script of the character that this byte is part of.
pub inline fn script_at(text: Str, at: Size, options: Options) -> Script {
  require at < text.size

  if options.join_cjk_lines { look_up_script(text, at) } else { :other }
}

fn look_up_script(text: Str, at: Size) -> Script {
  require at < text.size

  claim result == rule.script_at(text.bytes, at)

  // A character is at most four bytes long, and can only be decoded from the first.
  for start in reverse max(at - 3, 0)..at + 1 {
    invariant every later in start..at + 1 { not utf8_whole(text.bytes, later) }

    if text.bytes.decode_char(start) is some((char, _)) {
      prove Int(char) == utf8_point(text.bytes, start)
      prove is_utf8(text.bytes)
      return script_of(Int(char))
    }
  }

  :other
}

table script_of(code_point: Int) -> Script {
  0x3000..=0x30ff     => :cjk          // Punctuation and kana
  0x3400..=0x9fff     => :cjk          // Ideographs
  0xf900..=0xfaff     => :cjk          // Compatibility ideographs
  0xff01..=0xff9f     => :cjk          // Full-width forms and half-width kana
  0x2_0000..=0x3_ffff => :cjk          // Rarer ideographs
  0xe_0100..=0xe_01ef => :cjk          // Variation selectors for ideographs
  0xb7                => :shared_mark  // Middle dot
  0x200b              => :shared_mark  // Zero-width space
  0x2014 or 0x2015    => :shared_mark  // Dashes
  0x2018 or 0x2019    => :shared_mark  // Single quotes
  0x201c or 0x201d    => :shared_mark  // Double quotes
  0x2025 or 0x2026    => :shared_mark  // Ellipses
  else                => :other
}
