// Examples of the plain text, as a caller sees it.
import whitespace { Piece, PlainText, Position, clean }
import ./helpers { parse }

fn by_default(document: Str) -> PlainText { clean(parse(document)).plain_text() }

// Each object's stand-in is its tag.
fn described(document: Str, trim_lines: Bool = false, joins: Bool = false) -> PlainText {
  clean(parse(document), trim_lines, joins).plain_text(stand_in: tag => tag)
}

const paragraphs = "#| the |#| \n|#| me |#"
const otter = "  Feed  the |  | hungry\n  otter "
const code = "pre: x \n|#|pre:|#|pre: |#|y"
const gallery = "a |@| b |@|#|@|#|@| c"

test "one separator goes between blocks that give text, and none at either end" {
  cleaned = clean(parse(paragraphs))
  expect cleaned.plain_text().text == "the\nme"
  expect cleaned.plain_text(separator: "\n\n").text == "the\n\nme"
  expect cleaned.plain_text(separator: "").text == "theme"
  expect cleaned.plain_text(separator: "  ¶\t").text == "the  ¶\tme"
}

test "a separator follows a kept line break too, and kept whitespace counts as text" {
  expect by_default(code).text == " x \n\n \ny"
  expect described("line:a\n|#|line:\n|#|b", trim_lines: true).text == "a\n\n\n\nb"
}

test "runs give their cleaned text" {
  expect by_default(otter).text == "Feed the hungry otter"
  expect by_default(" é  日").text == "é 日"
}

test "an object gives U+FFFC, or the stand-in that's chosen by its tag" {
  expect by_default("a |@big  cat| b").text == "a \u{fffc} b"
  expect described("a |@big  cat| b").text == "a big  cat b"
  expect described("@cat|#|@dog").text == "cat\ndog"
}

test "a stand-in of only whitespace counts as visible" {
  expect described("a |@ | b").text == "a   b"
  expect described("@ |#|@\t").text == " \n\t"
  expect described("a |@\n| b", trim_lines: true).text == "a \n b"
}

test "an object whose stand-in is empty is left out, as if it had never been there" {
  expect described(gallery).text == "a b\nc"
  expect described("@| |@| a |@| |@").text == "a"
  expect described("a|@| |@| |@cat| |@| b").text == "a cat b"
  expect described("pre:a |@| b").text == "a  b"
}

test "what's left is cleaned in the same way, with or without trimming lines" {
  expect described("line:a\n|@| b").text == "a\n b"
  expect described("line:a\n|@| b", trim_lines: true).text == "a\nb"
  expect described("a |@|pre:\nb", trim_lines: true).text == "a\nb"
}

test "a stand-in's own whitespace isn't cleaned" {
  expect described("a |@ cat\n  photo | b").text == "a  cat\n  photo  b"
}

test "a separator or an object that's left out can bring a kept CR up to an LF" {
  expect described("line:a\r|#|b").text == "a\r\nb"
  expect described("line:a\r|@|line:\nb").text == "a\r\nb"
}

test "one cleaned document gives several plain texts, and stays as it was" {
  cleaned = clean(parse(gallery))
  expect cleaned.plain_text(stand_in: _ => "").text == "a b\nc"
  expect cleaned.plain_text(" / ", _ => "*").text == "a * b * / * / * c"
  expect cleaned.pieces[2] is :run(styled) and styled.text == " b "
  expect cleaned.pieces == clean(parse(gallery)).pieces
}

test "a document with nothing in it gives no text" {
  expect clean(List<Piece<Int>>()).plain_text().text == ""
  expect by_default("#| |#").text == ""
}

// The spans of a range, each as its piece, start and end.
fn spans(plain: PlainText, start: Int, end: Int) -> List<(Int, Int, Int)> {
  found = plain.spans_of(start, end) else panic("the range was refused")
  found.map(span => (span.piece, span.start, span.end))
}

test "a range has one span for each piece that gave a byte of it" {
  expect spans(by_default(otter), 5, 18) == [(0, 8, 12), (2, 1, 12)]
  expect spans(by_default(otter), 4, 5) == [(0, 6, 7)]
  expect spans(by_default(" é  日"), 3, 6) == [(0, 5, 8)]
  expect spans(by_default("a|\t\n| b"), 1, 2) == [(1, 0, 1)]
  expect spans(described(gallery), 0, 5) == [(0, 0, 2), (2, 1, 2), (4, 0, 1), (8, 1, 2)]
}

test "a separator comes from the first block edge after the earlier block's text" {
  cleaned = clean(parse(paragraphs))
  expect spans(cleaned.plain_text(), 2, 5) == [(1, 3, 4), (2, 0, 1), (5, 1, 2)]
  expect spans(cleaned.plain_text(separator: ""), 2, 4) == [(1, 3, 4), (5, 1, 2)]
  expect spans(by_default(code), 3, 7) == [(0, 3, 4), (1, 0, 1), (4, 0, 1), (5, 0, 1)]
}

test "an object or a block edge gives 0 to 1, however little of its text the range covers" {
  expect spans(by_default("a |@| b"), 2, 5) == [(1, 0, 1)]
  expect spans(described("a |@big  cat| b"), 7, 12) == [(1, 0, 1), (2, 0, 2)]
  expect spans(clean(parse(paragraphs)).plain_text("\n\n"), 4, 6) == [(2, 0, 1), (5, 1, 2)]
}

test "a hit that takes in an object and a block edge can be highlighted in the cleaned pieces" {
  cleaned = clean(parse("  a  |@cat|#| b"))
  plain = cleaned.plain_text(stand_in: tag => tag)
  expect plain.text == "a cat\nb"
  hit = spans(plain, 0, 7)
  expect hit == [(0, 2, 4), (1, 0, 1), (2, 0, 1), (3, 1, 2)]
  starts = hit.map(((piece, start, _)) => cleaned.to_cleaned(Position { piece, offset: start }))
  ends = hit.map(((piece, _, end)) => cleaned.to_cleaned(Position { piece, offset: end }))
  expect starts.map(now => now?.offset) == [0, 0, 0, 0]
  expect ends.map(now => now?.offset) == [2, 1, 1, 1]
}

test "an empty range has no spans" {
  expect spans(by_default(" é  日"), 6, 6).is_empty()
  expect spans(described("@cat"), 1, 1).is_empty()
  expect spans(clean(List<Piece<Int>>()).plain_text(), 0, 0).is_empty()
}

test "a range is refused if it's backward, or an end is outside the text or inside a character" {
  (start, end) = each((1, 3), (3, 2), (0, 7), (-1, 0), (1, 1), (7, 7), (3, 4))
  expect by_default(" é  日").spans_of(start, end) is none
  expect by_default(" é  日").spans_of(Int.min_value(), Int.max_value()) is none
  expect by_default("a |@| b").spans_of(2, 3) is none
}

// The range of a selection, whose ends are each a piece and an offset.
fn range(plain: PlainText, start: (Int, Int), end: (Int, Int)) -> (Int, Int)? {
  found = try plain.range_of(
    Position { piece: start.0, offset: start.1 },
    Position { piece: end.0, offset: end.1 },
  )
  (found.start, found.end)
}

test "each end of a selection maps to the count of bytes that came from before it" {
  expect range(by_default(otter), (0, 8), (2, 12)) == (5, 18)
  expect range(by_default(paragraphs), (3, 0), (5, 4)) == (4, 6)
  expect range(by_default(" é  日"), (0, 3), (0, 8)) == (2, 6)
}

test "in a selection, an object or a block edge is one unit long" {
  expect range(by_default("a |@| b"), (1, 0), (1, 1)) == (2, 5)
  expect range(described("a |@big  cat| b"), (1, 0), (2, 2)) == (2, 12)
  expect range(clean(parse(paragraphs)).plain_text("\n\n"), (2, 0), (5, 3)) == (3, 7)
}

test "a selection of what gave nothing has an empty range" {
  expect range(by_default(otter), (1, 0), (2, 1)) == (9, 9)
  expect range(described(gallery), (2, 0), (2, 1)) == (2, 2)
  expect range(described(gallery), (1, 0), (1, 1)) == (2, 2)
  expect range(described(gallery), (6, 0), (6, 1)) == (4, 4)
}

test "a selection is refused if an end doesn't exist or is inside a character" {
  plain = by_default(" é  日")
  expect range(plain, (0, 2), (0, 8)) is none
  expect range(by_default("  日  本"), (0, 3), (0, 10)) is none
  expect range(plain, (0, 0), each((1, 0), (0, 7), (0, 9), (0, Int.max_value()))) is none
  expect range(plain, each((-1, 0), (0, -1), (Int.min_value(), 0)), (0, 0)) is none
  expect range(described("@cat|#|@|a"), (0, 0), each((0, 2), (1, 2), (2, 2))) is none
  expect range(clean(List<Piece<Int>>()).plain_text(), (0, 0), (0, 0)) is none
}

test "a backward selection is refused, even if both ends map to the same place" {
  expect range(by_default(" é  日"), (0, 5), (0, 1)) is none
  expect range(by_default(" é  日"), (0, 5), (0, 4)) is none
  expect range(by_default("a|b"), (1, 0), (0, 1)) is none
}

test "a long separator all comes from one edge, however many empty blocks follow it" {
  plain = clean(parse("a|#| |@|#|#|b")).plain_text(" ¶ ", tag => tag)
  expect plain.text == "a ¶ b"
  expect spans(plain, 2, 4) == [(1, 0, 1)]
  expect plain.spans_of(2, 3) is none
  expect range(plain, (4, 0), (5, 1)) == (5, 5)
}

fn joined(document: Str) -> PlainText { described(document, joins: true) }

test "the plain text joins lines just if the document did" {
  expect joined("日\n  本").text == "日本"
  expect described("日\n  本").text == "日 本"
  expect described("日\n|@|\n本").text == "日 本"
}

test "both lookups treat a joined wrap like any other removed whitespace" {
  expect spans(joined("日\n  本"), 0, 6) == [(0, 0, 9)]
  expect range(joined("日\n  本"), (0, 3), (0, 6)) == (3, 3)
  expect spans(joined("日\n|@|\n本"), 0, 6) == [(0, 0, 3), (2, 1, 4)]
  expect range(joined("日\n|@|\n本"), (0, 3), (2, 1)) == (3, 3)
}

test "lines aren't joined across a block edge or an object, whatever stands in for it" {
  expect joined("日\n|#|\n本").text == "日\n本"
  expect joined("日\n|@猫|\n本").text == "日 猫 本"
}

test "lines are joined across an object that's left out, if either side has a line break" {
  expect joined("日\n|@|\n本").text == "日本"
  expect joined("日\n|@|本").text == "日本"
  expect joined("日|@|\n本").text == "日本"
  expect joined("line:日 |@| |\r|@|line: 本").text == "日本"
  expect joined("日 |@| 本").text == "日 本"
  expect joined("日\n|@|\na").text == "日 a"
}

test "with both choices on, leaving objects out removes spaces that the cleaned runs keep" {
  result = clean(parse("line:日\n|@| \n本 |@|\n語"), trim_lines: true, join_cjk_lines: true)
  texts = result.pieces.filter_map(piece => if piece is :run(styled) { styled.text } else { none })
  expect texts == ["日\n", " 本 ", " 語"]
  plain = result.plain_text(stand_in: tag => tag)
  expect plain.text == "日\n本語"
  expect spans(plain, 0, 10) == [(0, 0, 4), (2, 2, 5), (4, 1, 4)]
  expect range(plain, (2, 5), (4, 1)) == (7, 7)
}

test "both lookups treat a wrap beside a shared mark like any other" {
  plain = joined("说\n | |pre:“好”|\r\n吧")
  expect plain.text == "说“好”吧"
  expect spans(plain, 0, 15) == [(0, 0, 3), (2, 0, 9), (3, 2, 5)]
  expect range(plain, (0, 3), (2, 0)) == (3, 3)
}

test "a shared mark joins across an object that's left out, but a stand-in is never one" {
  expect joined("好”\n|@|\n他").text == "好”他"
  expect joined("好”\n|@…|\n他").text == "好” … 他"
}

port Captions {
  find(name: Str) -> Text
}

test "each object is asked for its stand-in once, in order" {
  Captions.find.answer_next("a cat")
  Captions.find.answer_next("a dog")
  plain = clean(parse("@cat.png| and |@dog.png")).plain_text(stand_in: tag => Captions.find(tag))
  expect plain.text == "a cat and a dog"
  expect Captions.find.calls.map(call => call.args.name) == ["cat.png", "dog.png"]
}
