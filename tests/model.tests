// Compares the package with a slow model, which is written from SPEC.md, NOTES.md and README.md.
// The model sees a document as one row of characters, and shares no code with the package.
import whitespace { Cleaned, Mode, Piece, Position, clean, run }
import ./helpers { splits_of }

pub type Kind = collapsible_space | line_break | visible | block_edge

// Objects and block edges have no text.
pub data Cell { kind: Kind, text: Text, origin: Position }

fn kind_of(char: Char, mode: Mode) -> Kind {
  is_break = char is '\n' | '\r'
  if is_break and mode != :collapsible { return :line_break }
  if mode == :preformatted { return :visible }
  if is_break or char is ' ' | '\t' | '\u{c}' { :collapsible_space } else { :visible }
}

fn cells_of(pieces: [Piece<Int>]) -> List<Cell> {
  var cells = List<Cell>()
  for index, piece in pieces {
    var origin = Position { piece: index, offset: 0 }
    match piece {
      :object(_) => cells.push(Cell { kind: :visible, text: "", origin })
      :block_edge => cells.push(Cell { kind: :block_edge, text: "", origin })
      :run(styled) => for char in styled.text.chars {
        cells.push(Cell { kind: kind_of(char, styled.mode), text: "{char}", origin })
        origin.offset += char.utf8_size()
      }
    }
  }

  cells
}

const cjk_ranges = [
  ('\u{3000}', '\u{30ff}'),
  ('\u{3400}', '\u{9fff}'),
  ('\u{f900}', '\u{faff}'),
  ('\u{20000}', '\u{3ffff}'),
  ('\u{ff01}', '\u{ff9f}'),
  ('\u{e0100}', '\u{e01ef}'),
]

pub fn is_cjk(text: Str) -> Bool {
  text.char_list() is [char] and cjk_ranges.any(((first, last)) => first <= char <= last)
}

const shared_marks =
  "\u{b7}\u{200b}\u{2014}\u{2015}\u{2018}\u{2019}\u{201c}\u{201d}\u{2025}\u{2026}"

pub fn is_shared_mark(text: Str) -> Bool { text.char_count() == 1 and shared_marks.contains(text) }

fn can_join(left: Str, right: Str) -> Bool {
  if is_cjk(left) { return is_cjk(right) or is_shared_mark(right) }
  is_shared_mark(left) and is_cjk(right)
}

// Whether these spaces are where a line of Chinese or Japanese was wrapped.
fn is_wrap(earlier: [Cell], spaces: [Cell], later: [Cell]) -> Bool {
  spaces.any(cell => cell.text == "\r" or cell.text == "\n")
    and can_join(earlier[earlier.size - 1].text, later[0].text)
}

pub fn survivors(pieces: [Piece<Int>], trim_lines: Bool, joins: Bool) -> List<Cell> {
  groups =
    cells_of(pieces).chunks_by(cell => cell.kind == :collapsible_space).map(group => copy group)
  var kept = List<Cell>()
  for index, group in groups {
    if group[0].kind != :collapsible_space {
      kept.extend(group)
    } else if 0 < index < groups.size - 1 {
      neighbors = [groups[index - 1].last()?.kind, groups[index + 1].first()?.kind]
      is_trimmed = neighbors.has(:block_edge) or trim_lines and neighbors.has(:line_break)
      is_joined = joins and is_wrap(groups[index - 1], group, groups[index + 1])
      if not is_trimmed and not is_joined { kept.push(Cell { ..group[0], text: " " }) }
    }
  }

  kept
}

fn expect_like_model(pieces: [Piece<Int>], trim_lines: Bool, joins: Bool) {
  result = clean(copy pieces, trim_lines, joins)
  kept = survivors(pieces, trim_lines, joins)
  var expected = copy pieces, text = ""
  for edit piece in expected {
    if edit piece is :run(styled) { styled.text = "" }
  }

  for cell in kept {
    :run(styled) = edit expected[cell.origin.piece] else continue
    here = Position { piece: cell.origin.piece, offset: styled.text.size }
    expect result.to_original(here) == cell.origin
    expect result.to_cleaned(cell.origin) == here
    expect result.origin_of(text.size) == cell.origin
    styled.text.add(cell.text)
    text.add(cell.text)
  }

  expect result.pieces == expected
  expect result.text() == text
  expect result.origin_of(text.size) is none
  expect_maps_like_model(pieces, kept, result)
}

// Tries every position: in removed whitespace, inside a character, at the end of a run, and just
// outside each piece and the document.
fn expect_maps_like_model(pieces: [Piece<Int>], kept: [Cell], result: Cleaned<Int>) {
  origins = kept.flat_map(cell => List.filled_by(cell.text.size, byte => Position {
    piece: cell.origin.piece,
    offset: cell.origin.offset + byte,
  }))

  for offset in -1..=origins.size { expect result.origin_of(offset) == origins.get(offset) }

  for piece in -1..=pieces.size {
    if pieces.get(piece) is :object(_) | :block_edge {
      for offset in -1..=2 {
        here = Position { piece, offset }
        expected = if offset is 0 | 1 { here } else { none }
        expect result.to_cleaned(here) == expected and result.to_original(here) == expected
      }

      continue
    }

    own = origins.filter(origin => origin.piece == piece).map(origin => origin.offset)
    end = if own.last() is some(last) { last + 1 } else { 0 }
    size = text_of(pieces, piece).size
    for offset in -1..=size + 1 {
      here = Position { piece, offset }
      is_inside = 0 <= piece < pieces.size and 0 <= offset <= size
      now = Position { piece, offset: own.count(origin => origin < offset) }
      expect result.to_cleaned(here) == if is_inside { now } else { none }

      was = Position { piece, offset: own.get(offset) else end }
      expect result.to_original(here) == if is_inside and offset <= own.size { was } else { none }
    }
  }
}

pub fn text_of(pieces: [Piece<Int>], index: Int) -> Str {
  if pieces.get(index) is :run(styled) { styled.text } else { "" }
}

// Random text has little whitespace, so documents are made from these.
pub table Letter | text: Str {
  space          | " "
  tab            | "\t"
  line_feed      | "\n"
  cr             | "\r"
  form_feed      | "\u{c}"
  plain          | "a"
  no_break       | "\u{a0}"
  emoji          | "🙂"
  ideograph      | "日"
  rare_ideograph | "𠮷"
  wide_space     | "\u{3000}"
  selector       | "\u{e0100}"
  korean         | "강"
  quote          | "”"
  middle_dot     | "·"
}

pub type Sketch = text(List<Letter>, Mode) | object | block_edge

pub fn document_of(sketches: [Sketch]) -> List<Piece<Int>> {
  List.filled_by(sketches.size, tag => match sketches[tag] {
    :text(letters, mode) => run(letters.map(letter => letter.text).join(""), tag, mode)
    :object => :object(tag)
    :block_edge => :block_edge
  })
}

test "it agrees with the model" (sketches: List<Sketch>, trim_lines: Bool) {
  expect_like_model(document_of(sketches), trim_lines, each(false, true))
}

test "it agrees with the model on any text" (pieces: List<Piece<Int>>, trim_lines: Bool) {
  expect_like_model(pieces, trim_lines, each(false, true))
}

test "it agrees with the model on every three short pieces" {
  var choices: List<Piece<Int>> = [:object(0), :block_edge]
  for mode in Mode.all {
    for text in ["", " ", "\n", "a", " a", "a ", " \n "] { choices.push(run(text, 0, mode)) }
  }

  trim_lines = each(false, true)
  for first in choices {
    for second in choices {
      for third in choices { expect_like_model([first, second, third], trim_lines, false) }
    }
  }
}

test "it agrees with the model on every three short pieces between two ideographs" {
  var choices: List<Piece<Int>> = [:object(0), :block_edge]
  for mode in Mode.all {
    for text in ["", " ", "\n", "a", "𠮷", "\r日 "] { choices.push(run(text, 0, mode)) }
  }

  (trim_lines, joins) = (each(false, true), each(false, true))
  for first in choices {
    for second in choices {
      for third in choices {
        expect_like_model([run("日", 0), first, second, third, run("本", 0)], trim_lines, joins)
      }
    }
  }
}

test "it agrees with the model on every two letters around a gap, in one run or several" {
  (trim_lines, joins) = (each(false, true), each(false, true))
  (gap, mode) = (each(" ", "\n", " \r\t"), each(Mode.all))
  for left in Letter.all {
    for right in Letter.all {
      whole = [run("{left.text}{gap}{right.text}", 0, mode)]
      split = [run(left.text, 0, mode), run(gap, 0), run(right.text, 0, mode)]
      expect_like_model(whole, trim_lines, joins)
      expect_like_model(split, trim_lines, joins)
    }
  }
}

test "it agrees with the model on which characters join to an ideograph, and to a shared mark" {
  set_time_limit(120s)
  other = each("日", "”")
  for code in 0x80..=0x10_ffff {
    char = Char.of(u32(code)) else continue
    gap = if can_join(other, "{char}") { "" } else { " " }
    expect clean([run("{other}\n{char}\n{other}", 0)], join_cjk_lines: true).text()
      == "{other}{gap}{char}{gap}{other}"
  }
}

test "splitting a run anywhere leaves the text the same" (
  sketches: List<Sketch>,
  trim_lines: Bool,
) {
  pieces = document_of(sketches)
  joins = each(false, true)
  text = clean(pieces, trim_lines, joins).text()
  for split in splits_of(pieces) { expect clean(split, trim_lines, joins).text() == text }
}

// A caller slices its text at these offsets, and a slice inside a character panics.
test "a position between characters maps to one between characters" (
  sketches: List<Sketch>,
  trim_lines: Bool,
) {
  pieces = document_of(sketches)
  result = clean(pieces, trim_lines, each(false, true))
  for piece in 0..pieces.size {
    original = text_of(pieces, piece)
    cleaned = text_of(result.pieces, piece)
    for offset in 0..=original.size {
      here = Position { piece, offset }
      if original.is_boundary(offset) {
        expect result.to_cleaned(here) is some(now) and cleaned.is_boundary(now.offset)
      }

      if cleaned.is_boundary(offset) {
        expect result.to_original(here) is some(was) and original.is_boundary(was.offset)
      }
    }
  }
}

test "cleaning twice changes nothing more" (sketches: List<Sketch>, trim_lines: Bool) {
  joins = each(false, true)
  once = clean(document_of(sketches), trim_lines, joins)
  expect clean(once.pieces, trim_lines, joins).pieces == once.pieces
}
