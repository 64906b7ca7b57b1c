// The rules of NOTES.md, as laws about the public calls. This file is only here for its proofs.
// The package never looks at a tag, so Int stands for any type of tag.
part proved_plain
part proofs/lemmas
part proofs/joining
part proofs/shown
part proofs/shown_cleaned
part proofs/shown_original
part proofs/sizes
part proofs/ranges
part proofs/blocks

import ./plain { RunMap, start_in }
import ./plain_maker { with_stand_in }
import ./plain_rule { Part, given, given_before }
import ./roles { Ahead, Behind, Mode, Options, role_of }
import ./rule {
  Cell, ahead_in, behind_in, bytes_of, collapsed, document_cells, edge_ahead, edge_behind,
  is_line_break, is_visible, look_ahead, look_behind, piece_cells, text_cells,
}
import ./whitespace { Piece, PlainText, Position, Span, TextRange, clean, run }

// Which characters are collapsible spaces, and which count as edges.
pub proof fn roles_are_right(byte: u8, mode: Mode, trim_lines: Bool) {
  spec is_kept_break = is_line_break(byte) and mode != :collapsible
  spec role = role_of(byte, mode, trim_lines)

  claim (role == :space) == (not is_visible(byte) and mode != :preformatted and not is_kept_break)
  claim (role == :edge) == (is_kept_break and trim_lines)
}

// Whether the spaces in start..end hold a CR or an LF, and have a Chinese or Japanese character
// directly on one side, and another or a shared mark on the other. Cells only have those scripts
// if lines are joined.
spec fn is_wrap(cells: [Cell], start: Int, end: Int) -> Bool {
  0 < start <= end < cells.size
    and rule.can_join(cells[start - 1].script, cells[end].script)
    and any at in start..end { rule.is_break(cells[at]) }
}

// What's left of one cell of a whole document, in the words of SPEC.md. Of several adjacent
// collapsible spaces, the first survives unless they touch an edge or are a wrap. All other text is
// kept.
spec fn left_of(cells: [Cell], at: Int) -> [u8] {
  cell = cells.get(at) else return []
  byte = cell.byte else return []
  if cell.role != :space { return [byte] }

  is_first = at == 0 or cells[at - 1].role != :space
  end = at + (cells[at..].find_where(each => each.role != :space) else cells.size - at)
  touches_edge =
    at == 0 or end == cells.size or cells[at - 1].role == :edge or cells[end].role == :edge
  if is_first and not touches_edge and not is_wrap(cells, at, end) { [' '] } else { [] }
}

spec fn left_between(cells: [Cell], start: Int, end: Int) -> [u8] {
  range_list(start, end).flat_map(at => left_of(cells, at))
}

// The index of a piece's first cell in the whole document.
spec fn start_of(pieces: [Piece<Int>], options: Options, index: Int) -> Int {
  require 0 <= index <= pieces.size

  document_cells(pieces[..index], options).size
}

// Each run that `clean` returns has just what SPEC.md leaves of its own bytes. So a space that
// survives stays in the run that had it.
pub fn first_spaces_survive(pieces: List<Piece<Int>>, options: Options, index: Size) -> Piece<Int> {
  require index < pieces.size

  spec cells = document_cells(pieces, options)
  spec start = start_of(pieces, options, index)

  claim bytes_of(result) == left_between(cells, start, start + bytes_of(pieces[index]).size)

  proof piece_in_document(pieces, options, index, bytes_of(pieces[index]).size)
  clean(pieces, options.trim_lines, options.join_cjk_lines).pieces[index]
}

// With joining off, nothing is a wrap, so the other laws say just what they would without it.
pub proof fn only_joining_has_wraps(pieces: [Piece<Int>], options: Options, start: Int, end: Int) {
  claim options.join_cjk_lines or not is_wrap(document_cells(pieces, options), start, end)
}

// What would harm a caller who turns joining on: losing anything but a space inside Chinese or
// Japanese text. The result says whether a byte is kept with it off, and with it on.
pub fn joining_spares_other_scripts(
  pieces: List<Piece<Int>>,
  trim_lines: Bool,
  piece: Size,
  offset: Size,
) -> (Bool, Bool) {
  require piece < pieces.size
  proved require offset < bytes_of(pieces[piece]).size

  spec joining = Options { trim_lines, join_cjk_lines: true }
  spec cells = document_cells(pieces, joining)
  spec at = start_of(pieces, joining, piece) + offset

  claim if result.1 { result.0 }
  claim if result.0 and not result.1 { is_inside_cjk(cells, at) }

  proof joining_only_removes(pieces, Options { trim_lines }, joining, piece, offset)
  position = Position { piece, offset }
  (
    is_kept(pieces, Options { trim_lines }, position),
    is_kept(pieces, Options { trim_lines, join_cjk_lines: true }, position),
  )
}

// So in a document with no Chinese or Japanese character, turning joining on changes no piece,
// however many shared marks it has.
pub fn joining_needs_cjk(pieces: List<Piece<Int>>, trim_lines: Bool, index: Size) -> Bool {
  require index < pieces.size

  spec joining = Options { trim_lines, join_cjk_lines: true }

  claim result or has_cjk(document_cells(pieces, joining))

  proof joining_removes_nothing(
    pieces,
    Options { trim_lines },
    joining,
    index,
    bytes_of(pieces[index]).size,
  )
  first_spaces_survive(pieces, Options { trim_lines }, index)
    == first_spaces_survive(pieces, Options { trim_lines, join_cjk_lines: true }, index)
}

spec fn has_cjk(cells: [Cell]) -> Bool {
  any cell in cells { cell.script == :cjk }
}

// Whether whitespace starts at this cell that has a Chinese or Japanese character on one side, and
// another or a shared mark on the other. It doesn't use `rule.can_join`, so a slip there can't
// hide.
spec fn is_inside_cjk(cells: [Cell], at: Int) -> Bool {
  0 < at < cells.size
    and cells[at - 1].script is :cjk | :shared_mark
    and any end in at + 1..cells.size {
      cells[end].script is :cjk | :shared_mark
        and (cells[at - 1].script == :cjk or cells[end].script == :cjk)
        and every each in at..end { cells[each].byte is some(byte) and not is_visible(byte) }
    }
}

// Whether anything is left of an original byte.
fn is_kept(pieces: List<Piece<Int>>, options: Options, position: Position) -> Bool {
  proved require has_position(pieces, position)
    and position.offset < bytes_of(pieces[position.piece]).size

  spec cells = document_cells(pieces, options)
  spec start = start_of(pieces, options, position.piece)

  claim result == (left_of(cells, start + position.offset).size > 0)

  next = Position { ..position, offset: position.offset + 1 }
  position_now(pieces, options, position) != position_now(pieces, options, next)
}

// What cleaning never harms, stated for any one piece of any document.
pub fn cleaned_piece(pieces: List<Piece<Int>>, options: Options, index: Size) -> Piece<Int> {
  require index < pieces.size

  spec piece = pieces[index]
  spec bytes = bytes_of(piece)

  // The piece keeps its place, its tag and its visible characters, in order.
  claim rule.are_alike(piece, result)
  claim bytes_of(result).filter(byte => is_visible(byte)) == bytes.filter(byte => is_visible(byte))

  // A preformatted run never changes.
  claim if piece is :run(styled) and styled.mode == :preformatted { result == piece }

  // A line-preserving run never loses a line break.
  claim if piece is :run(styled) and styled.mode == :line_preserving {
    bytes_of(result).filter(byte => is_line_break(byte))
      == bytes.filter(byte => is_line_break(byte))
  }

  spec before = behind_in(pieces[..index], options)
  spec after = ahead_in(pieces[index + 1..], options)
  if pieces[index] is :run(styled) {
    proof keeps_visible(
      text_cells(bytes, styled.mode, options),
      bytes,
      styled.mode,
      options,
      before,
      after,
    )
  }

  proof keeps_preformatted(bytes, options, before, after)
  proof keeps_line_breaks(
    text_cells(bytes, :line_preserving, options),
    bytes,
    options,
    before,
    after,
  )
  clean(pieces, options.trim_lines, options.join_cjk_lines).pieces[index]
}

// The text depends only on the row of characters, objects and edges, and is what the rule leaves.
pub fn cleaned_text(pieces: List<Piece<Int>>, options: Options) -> Text {
  claim result.bytes == collapsed(document_cells(pieces, options), edge_behind, edge_ahead)

  cleaned = clean(pieces, options.trim_lines, options.join_cjk_lines)
  proof pieces_add_up(pieces, cleaned.pieces, options, pieces.size)
  cleaned.text()
}

// Splitting a run in two never changes the resulting text.
pub fn splitting_changes_nothing(
  earlier: List<Piece<Int>>,
  head: Text,
  tail: Text,
  tag: Int,
  mode: Mode,
  later: List<Piece<Int>>,
  options: Options,
) -> Bool {
  claim result

  whole = earlier + [run(head + tail, tag, mode)] + later
  split = earlier + [run(head, tag, mode), run(tail, tag, mode)] + later
  proof text_cells_split(head, tail, mode, options)
  prove document_cells(whole, options) == document_cells(split, options)
  cleaned_text(whole, options) == cleaned_text(split, options)
}

// Nor does it move a space to another piece, or past an object or a block edge. The two halves
// share out the text of the whole run, and every other piece comes out the same.
pub fn splitting_moves_nothing(
  earlier: List<Piece<Int>>,
  head: Text,
  tail: Text,
  tag: Int,
  mode: Mode,
  later: List<Piece<Int>>,
  options: Options,
) -> (List<Piece<Int>>, List<Piece<Int>>) {
  spec whole = result.0
  spec split = result.1
  spec at = earlier.size

  claim split.size == whole.size + 1 and at < whole.size
  claim every index in 0..at { split[index] == whole[index] }
  claim bytes_of(split[at]) + bytes_of(split[at + 1]) == bytes_of(whole[at])
  claim rule.are_alike(split[at], whole[at]) and rule.are_alike(split[at + 1], whole[at])
  claim every index in at + 1..whole.size { split[index + 1] == whole[index] }

  one = [run(head + tail, tag, mode)]
  two = [run(head, tag, mode), run(tail, tag, mode)]
  proof text_cells_split(head, tail, mode, options)
  proof halves_share_text(earlier, one, two, later, options)
  prove every index in 0..at {
    are_surrounded_alike(earlier + one + later, index, earlier + two + later, index, options)
  } by {
    earlier_is_unmoved(earlier, one, two, later, options, index)
  }

  prove every index in at + 1..at + 1 + later.size {
    are_surrounded_alike(earlier + one + later, index, earlier + two + later, index + 1, options)
  } by {
    later_is_unmoved(earlier, one, two, later, options, index - at - 1)
  }

  (
    clean(earlier + one + later, options.trim_lines, options.join_cjk_lines).pieces,
    clean(earlier + two + later, options.trim_lines, options.join_cjk_lines).pieces,
  )
}

// Whether a position is in one of these pieces, or at its end.
spec fn has_position(pieces: [Piece<Int>], position: Position) -> Bool {
  0 <= position.piece < pieces.size
    and 0 <= position.offset <= rule.length_of(pieces[position.piece])
}

// An original position moves to just after what's left of the text before it in its run. That
// covers removed whitespace, and the end of the run. In an object or a block edge, it doesn't move.
pub fn position_now(pieces: List<Piece<Int>>, options: Options, position: Position) -> Position? {
  spec cells = document_cells(pieces, options)

  claim (result is not none) == has_position(pieces, position)
  claim if result is some(now) {
    start = start_of(pieces, options, position.piece)
    now.piece == position.piece
      and if pieces[now.piece] is :run(_) {
        now.offset == left_between(cells, start, start + position.offset).size
      } else {
        now == position
      }
  }

  cleaned = clean(pieces, options.trim_lines, options.join_cjk_lines)
  now = try cleaned.to_cleaned(position)
  if pieces[position.piece] is :run(_) {
    proof counts_survivors(pieces, options, position, now.offset)
  }

  now
}

// A cleaned byte came from the byte that's left as it. The end of a run goes to just past the last
// byte that's left, or to 0 if none is. A position in an object or a block edge hasn't moved.
pub fn position_before(
  pieces: List<Piece<Int>>,
  options: Options,
  position: Position,
) -> (List<Piece<Int>>, Position?) {
  spec cells = document_cells(pieces, options)
  spec cleaned = result.0

  claim (result.1 is not none) == has_position(cleaned, position)
  claim if result.1 is some(was) and pieces[position.piece] is not :run(_) { was == position }
  claim if result.1 is some(was) and pieces[position.piece] is :run(_) {
    start = start_of(pieces, options, position.piece)
    bytes = bytes_of(cleaned[position.piece])
    was.piece == position.piece
      and has_position(pieces, was)
      and left_between(cells, start, start + was.offset).size == position.offset
      and if position.offset < bytes.size {
        was.offset < bytes_of(pieces[was.piece]).size
          and left_of(cells, start + was.offset) == [bytes[position.offset]]
      } else {
        was.offset == 0 or left_of(cells, start + was.offset - 1).size == 1
      }
  }

  document = clean(pieces, options.trim_lines, options.join_cjk_lines)
  was = document.to_original(position) else return (document.pieces, none)
  if pieces[position.piece] is :run(_) {
    proof counts_survivors(pieces, options, was, position.offset)
  }

  proof left_in_piece(pieces, options, was.piece, was.offset)
  proof left_in_piece(pieces, options, was.piece, was.offset - 1)
  (document.pieces, was)
}

// A byte of the flat text leads to a byte of an original run. That's left as this very byte, and
// what's left of the document before it is all the text before it.
pub fn origin_of_hit(pieces: List<Piece<Int>>, options: Options, offset: Int) -> (Text, Position?) {
  spec cells = document_cells(pieces, options)
  spec text = result.0.bytes

  claim (result.1 is not none) == (0 <= offset < text.size)
  claim if result.1 is some(origin) {
    has_position(pieces, origin) and origin.offset < bytes_of(pieces[origin.piece]).size
  }

  claim if result.1 is some(origin) {
    at = start_of(pieces, options, origin.piece) + origin.offset
    left_between(cells, 0, at) == text[..offset] and left_of(cells, at) == [text[offset]]
  }

  cleaned = clean(pieces, options.trim_lines, options.join_cjk_lines)
  origin = cleaned.origin_of(offset) else return (cleaned.text(), none)
  spec count = offset - rule.flat_text(cleaned.pieces[..origin.piece]).size
  proof counts_survivors(pieces, options, origin, count)
  proof left_in_piece(pieces, options, origin.piece, origin.offset)
  proof text_before(pieces, cleaned.pieces, options, origin, count)
  (cleaned.text(), origin)
}

// What would harm a caller who moves a selection, and then slices the cleaned run by it: ends that
// have swapped, left the text or landed inside a character.
pub fn moved_selection(
  pieces: List<Piece<Int>>,
  options: Options,
  piece: Size,
  start: Size,
  end: Size,
) -> (Piece<Int>, Position?, Position?) {
  require piece < pieces.size, start <= end

  spec original = bytes_of(pieces[piece])
  spec cleaned = bytes_of(result.0)

  claim if original.is_boundary(start) and original.is_boundary(end) {
    result.1 is some(first)
      and result.2 is some(last)
      and first.offset <= last.offset
      and cleaned.is_boundary(first.offset)
      and cleaned.is_boundary(last.offset)
  }

  document = clean(pieces, options.trim_lines, options.join_cjk_lines)
  first = document.to_cleaned(Position { piece, offset: start })
  last = document.to_cleaned(Position { piece, offset: end })
  if pieces[piece] is :run(_) and first is some(now) {
    proof boundary_is_kept(pieces, options, Position { piece, offset: start }, now.offset)
  }

  if pieces[piece] is :run(_) and last is some(now) {
    proof boundary_is_kept(pieces, options, Position { piece, offset: end }, now.offset)
  }

  (document.pieces[piece], first, last)
}

// The same for one who traces a selection back, and then slices the original run by it.
pub fn traced_selection(
  pieces: List<Piece<Int>>,
  options: Options,
  piece: Size,
  start: Size,
  end: Size,
) -> (Piece<Int>, Position?, Position?) {
  require piece < pieces.size, start <= end

  spec original = bytes_of(pieces[piece])
  spec cleaned = bytes_of(result.0)

  claim if cleaned.is_boundary(start) and cleaned.is_boundary(end) {
    result.1 is some(first)
      and result.2 is some(last)
      and first.offset <= last.offset
      and original.is_boundary(first.offset)
      and original.is_boundary(last.offset)
  }

  document = clean(pieces, options.trim_lines, options.join_cjk_lines)
  first = document.to_original(Position { piece, offset: start })
  last = document.to_original(Position { piece, offset: end })
  if first is some(was) {
    proof left_in_piece(pieces, options, piece, was.offset)
  }

  if last is some(was) {
    proof left_in_piece(pieces, options, piece, was.offset)
  }

  (document.pieces[piece], first, last)
}
