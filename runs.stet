// Cleans the text of one run, given what lies on either side of it.
import ./offsets { OffsetMap }
import ./roles { Ahead, Behind, Mode, Options, Role, Script, role_of, script_at }
import ./rule { Cell, collapsed, survives_at, survivors, text_cells }

// What's seen behind the start of a run, and ahead of its end.
pub data Surroundings { before: Behind, after: Ahead }

pub data CleanedText { text: Text, map: OffsetMap }

pub fn clean(text: Str, mode: Mode, options: Options, around: Surroundings) -> CleanedText {
  proved require rule.is_possible(around.before.script, options)

  spec cells = text_cells(text.bytes, mode, options)

  claim never panics
  claim result.text.bytes == collapsed(cells, around.before, around.after)
  claim result.map.original_size == text.size and result.map.cleaned_size == result.text.size
  claim result.map.origins == survivors(cells, around.before, around.after)
  claim every at, origin in result.map.origins {
    result.text.bytes[at] == if cells[origin].role == :space { ' ' } else { text.bytes[origin] }
  }

  // Each call gets its own copy of the loop, so that joining costs nothing when it's off.
  if options.join_cjk_lines {
    clean_bytes(text, mode, options, around, joins: true)
  } else {
    clean_bytes(text, mode, options, around, joins: false)
  }
}

inline fn clean_bytes(
  text: Str,
  mode: Mode,
  options: Options,
  around: Surroundings,
  joins: Bool,
) -> CleanedText {
  proved require joins == options.join_cjk_lines and rule.is_possible(around.before.script, options)

  spec cells = text_cells(text.bytes, mode, options)

  var kept = List<u8>(), map = OffsetMap.new(text.size), previous = around.before.role
  kept.reserve(text.size)
  for at, byte in text.bytes {
    invariant previous == rule.look_behind(cells[..at], around.before).role
    invariant kept
      == collapsed(cells[..at], around.before, rule.look_ahead(cells[at..], around.after))
    invariant map.original_size == text.size and map.cleaned_size == kept.size
    invariant map.origins
      == range_list(0, at).filter(each => survives_at(cells, each, around.before, around.after))
    invariant every origin in map.origins { origin < at }
    invariant every k, origin in map.origins {
      kept[k] == if cells[origin].role == :space { ' ' } else { text.bytes[origin] }
    }

    role = role_of(byte, mode, options.trim_lines)

    // Only the first space of a gap looks ahead, so a long gap takes linear time.
    if role != :space {
      kept.push(byte)
      map.keep(at)
    } else if previous == :content {
      end = end_of_gap(text, at + 1, mode, options, around.after)
      proof rule.look_across_gap(cells, at + 1, end.at, around.after)
      if end.role == :content and not (joins and is_wrap(text, at, end, mode, options, around)) {
        kept.push(' ')
        map.keep(at)
      }
    }

    previous = role
  }

  proof rule.stays_utf8(cells, text.bytes, mode, options, around.before, around.after)
  cleaned = kept.into_text() else panic("only ASCII was changed, so the text is still UTF-8")
  CleanedText { text: cleaned, map }
}

// Where some spaces end, and the role of what ends them, which may lie beyond the run.
data GapEnd { at: Size, role: Role }

// This is the only scan of a gap that most need. Scripts and line breaks matter just to joining, so
// they're left to `look_across`.
inline fn end_of_gap(text: Str, start: Size, mode: Mode, options: Options, after: Ahead) -> GapEnd {
  require start <= text.size

  claim is_end_of_gap(result, text_cells(text.bytes, mode, options), start, after)

  for count, byte in text.bytes[start..] {
    role = role_of(byte, mode, options.trim_lines)
    if role != :space { return GapEnd { at: start + count, role } }
  }

  GapEnd { at: text.size, role: after.role }
}

spec fn is_end_of_gap(end: GapEnd, cells: [Cell], start: Int, after: Ahead) -> Bool {
  0 <= start <= end.at <= cells.size
    and (every at in start..end.at { cells[at].role == :space })
    and if end.at < cells.size {
      end.role == cells[end.at].role and end.role != :space
    } else {
      end.role == after.role
    }
}

// Whether a gap is where a line of Chinese or Japanese was wrapped.
fn is_wrap(
  text: Str,
  start: Size,
  end: GapEnd,
  mode: Mode,
  options: Options,
  around: Surroundings,
) -> Bool {
  spec cells = text_cells(text.bytes, mode, options)

  proved require is_end_of_gap(end, cells, start, around.after)

  claim result == rule.is_wrap_between(
    rule.look_behind(cells[..start], around.before),
    rule.look_ahead(cells[start..], around.after),
  )

  proof rule.look_across_gap(cells, start, end.at, around.after)
  ahead = look_across(text, start, end, options, around.after)
  ahead.is_wrapped
    and can_join(look_behind(text, start, mode, options, around.before).script, ahead.script)
}

// Two shared marks may be English, so they stay apart.
table can_join(left: Script, right: Script) -> Bool {
  :cjk         | :cjk or :shared_mark => true
  :shared_mark | :cjk                 => true
  _            | _                    => false
}

// The character that ends at `end`, or `before` if there's none.
pub inline fn look_behind(
  text: Str,
  end: Size,
  mode: Mode,
  options: Options,
  before: Behind,
) -> Behind {
  require end <= text.size

  claim result == rule.look_behind(text_cells(text.bytes, mode, options)[..end], before)

  if end == 0 { return before }
  role = role_of(text.bytes[end - 1], mode, options.trim_lines)
  Behind { role, script: script_at(text, end - 1, options) }
}

// The run's first character that isn't a space, or `after` if there's none.
pub inline fn look_ahead(text: Str, mode: Mode, options: Options, after: Ahead) -> Ahead {
  spec cells = text_cells(text.bytes, mode, options)

  claim result == rule.look_ahead(cells, after)

  end = end_of_gap(text, 0, mode, options, after)
  proof rule.look_across_gap(cells, 0, end.at, after)
  look_across(text, 0, end, options, after)
}

// What's seen from the start of a gap.
inline fn look_across(
  text: Str,
  start: Size,
  end: GapEnd,
  options: Options,
  after: Ahead,
) -> Ahead {
  require start <= end.at <= text.size

  var ahead = after
  if end.at < text.size {
    ahead = Ahead { role: end.role, script: script_at(text, end.at, options) }
  }

  if ahead.script != :other and text.bytes[start..end.at].any(byte => byte is '\n' | '\r') {
    ahead.is_wrapped = true
  }

  ahead
}
