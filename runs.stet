// Cleans the text of one run, given what lies on either side of it.
import ./offsets { OffsetMap }
import ./roles { Mode, Options, Role, role_at, role_of }
import ./rule { collapsed, final_role, solid_role, survives_at, survivors, text_cells }

// `before` is the role of whatever comes just before the run, and `after` is that of the first
// thing after it that isn't a space.
pub data Surroundings { before: Role, after: Role }

pub data CleanedText { text: Text, map: OffsetMap }

pub fn clean(text: Str, mode: Mode, options: Options, around: Surroundings) -> CleanedText {
  proved require options.join_cjk_lines or around.before is not :cjk | :shared_mark

  spec cells = text_cells(text.bytes, mode, options)

  claim never panics
  claim result.text.bytes == collapsed(cells, around.before, around.after)
  claim result.map.original_size == text.size and result.map.cleaned_size == result.text.size
  claim result.map.origins == survivors(cells, around.before, around.after)
  claim every at, origin in result.map.origins {
    result.text.bytes[at] == if cells[origin].role == :space { ' ' } else { text.bytes[origin] }
  }

  // Each call gets its own copy of the loop, so that joining costs nothing when it's off.
  if options.join_cjk_lines {
    clean_bytes(text, mode, options, around, joins: true)
  } else {
    clean_bytes(text, mode, options, around, joins: false)
  }
}

inline fn clean_bytes(
  text: Str,
  mode: Mode,
  options: Options,
  around: Surroundings,
  joins: Bool,
) -> CleanedText {
  proved require joins == options.join_cjk_lines
    and (joins or around.before is not :cjk | :shared_mark)

  spec cells = text_cells(text.bytes, mode, options)

  var kept = List<u8>(), map = OffsetMap.new(text.size), previous = around.before.basic()
  after = around.after.basic()
  kept.reserve(text.size)
  for at, byte in text.bytes {
    invariant previous == final_role(cells[..at], around.before).basic()
    invariant kept == collapsed(cells[..at], around.before, solid_role(cells[at..], around.after))
    invariant map.original_size == text.size and map.cleaned_size == kept.size
    invariant map.origins
      == range_list(0, at).filter(each => survives_at(cells, each, around.before, around.after))
    invariant every origin in map.origins { origin < at }
    invariant every k, origin in map.origins {
      kept[k] == if cells[origin].role == :space { ' ' } else { text.bytes[origin] }
    }

    role = role_of(byte, mode, options.trim_lines)

    proof rule.basic_role_ahead(cells[at + 1..], text.bytes[at + 1..], mode, options, around.after)

    // Only the first space of a gap looks ahead, so a long gap takes linear time.
    if role != :space {
      kept.push(byte)
      map.keep(at)
    } else if previous == :content
        and role_past_spaces(text.bytes[at + 1..], mode, options, after) == :content
        and not (joins and is_wrap(text, at, mode, options, around)) {
      kept.push(' ')
      map.keep(at)
    }

    previous = role
  }

  proof rule.stays_utf8(cells, text.bytes, mode, options, around.before, around.after)
  cleaned = kept.into_text() else panic("only ASCII was changed, so the text is still UTF-8")
  CleanedText { text: cleaned, map }
}

// The basic role of the first byte that isn't a space, or `after` if there's none.
fn role_past_spaces(bytes: [u8], mode: Mode, options: Options, after: Role) -> Role {
  spec first = bytes.find_where(byte => rule.byte_role(byte, mode, options) != :space)

  claim result == if first is some(at) { rule.byte_role(bytes[at], mode, options) } else { after }

  for byte in bytes {
    role = role_of(byte, mode, options.trim_lines)
    if role != :space { return role }
  }

  after
}

// Whether the gap that starts at this offset is where a line of Chinese or Japanese was wrapped.
fn is_wrap(text: Str, at: Size, mode: Mode, options: Options, around: Surroundings) -> Bool {
  require at < text.size

  spec cells = text_cells(text.bytes, mode, options)

  claim result == rule.is_wrap_between(
    final_role(cells[..at], around.before),
    solid_role(cells[at..], around.after),
  )

  match role_ahead(text, at, mode, options, around.after) {
    :wrapped_cjk => role_behind(text, at, mode, options, around.before) is :cjk | :shared_mark
    // Two shared marks may be English, so they stay apart.
    :wrapped_mark => role_behind(text, at, mode, options, around.before) == :cjk
    else => false
  }
}

// The role of the character that ends at `end`, or `before` if there's none.
pub fn role_behind(text: Str, end: Size, mode: Mode, options: Options, before: Role) -> Role {
  require end <= text.size

  claim result == final_role(text_cells(text.bytes, mode, options)[..end], before)

  if end == 0 { before } else { role_at(text, end - 1, mode, options) }
}

// The role of the first character from `start` on that isn't a space, or `after` if there's none.
pub fn role_ahead(text: Str, start: Size, mode: Mode, options: Options, after: Role) -> Role {
  require start <= text.size

  spec cells = text_cells(text.bytes, mode, options)

  claim result == solid_role(cells[start..], after)

  rest = text.bytes[start..]
  gap = rest.find_where(byte => role_of(byte, mode, options.trim_lines) != :space) else rest.size
  proof rule.role_across_gap(cells, start, start + gap, after)
  role = if gap < rest.size { role_at(text, start + gap, mode, options) } else { after }
  if role is :cjk | :shared_mark and rest[..gap].any(byte => byte is '\n' | '\r') {
    return if role == :cjk { :wrapped_cjk } else { :wrapped_mark }
  }

  role
}
