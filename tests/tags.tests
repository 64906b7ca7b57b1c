// SPEC.md allows a tag of any type. These tests see only what a caller does.
import whitespace { Piece, Position, Run, Span, TextRange, clean, run }

unique type Image { id: Int }

test "a tag that can't be copied can be read in place, and taken back" {
  cleaned = clean([run(" a  ", Image { id: 1 }), :object(Image { id: 2 })])
  expect cleaned.pieces[0] is :run(first) and first.text == "a " and first.tag.id == 1
  var pieces = cleaned.into_pieces()
  expect pieces.pop() is :object(image) and image.id == 2
  expect pieces.pop() is :run(styled) and styled.text == "a " and styled.tag.id == 1
}

test "a stand-in can go by a tag that can't be copied, and the plain text outlives the document" {
  cleaned = clean([run("see ", Image { id: 1 }), :object(Image { id: 2 })])
  plain = cleaned.plain_text(stand_in: image => "figure {image.id}")
  expect cleaned.into_pieces()[1] is :object(image) and image.id == 2
  expect plain.text == "see figure 2"
  expect plain.spans_of(4, 10) == [Span { piece: 1, start: 0, end: 1 }]
}

// This can be neither copied nor dropped.
unique type Loan { id: Int } must finish

fn Loan.settle(take self) -> Int {
  Loan { id } = take self
  id
}

fn settle_all(take pieces: List<Piece<Loan>>) -> List<Piece<Int>> {
  var settled = List<Piece<Int>>()
  for piece in take pieces {
    settled.push(match take piece {
      :run(Run { text, tag, mode }) => run(text, tag.settle(), mode)
      :object(tag) => :object(tag.settle())
      :block_edge => :block_edge
    })
  }

  settled
}

test "a tag that must be finished is accepted, and handed back" {
  pieces = clean([run(" a  ", Loan { id: 1 }), :object(Loan { id: 2 })]).into_pieces()
  expect settle_all(pieces) == [run("a ", 1), :object(2)]
}

// Everything that a caller can learn from cleaning, apart from the pieces.
data Answers {
  text: Text,
  positions: List<Position?>,
  plain_texts: List<Text>,
  spans: List<Span>?,
  range: TextRange?,
}

// The compiler checks this once for every type of tag. So it only compiles if each public call
// accepts them all, and none of those calls can copy or drop one.
fn use_every_call<Tag: Any>(
  take pieces: List<Piece<Tag>>,
  trim_lines: Bool,
  joins: Bool,
  at: Position,
) -> (List<Piece<Tag>>, Answers) {
  cleaned = clean(pieces, trim_lines, joins)
  plain = cleaned.plain_text()
  answers = Answers {
    text: cleaned.text(),
    positions: [cleaned.origin_of(at.offset), cleaned.to_original(at), cleaned.to_cleaned(at)],
    plain_texts: [plain.text, cleaned.plain_text("--", _ => "image").text],
    spans: plain.spans_of(0, plain.text.size),
    range: plain.range_of(Position { piece: 0, offset: 0 }, at),
  }

  (cleaned.into_pieces(), answers)
}

fn lend_all(pieces: [Piece<Int>]) -> List<Piece<Loan>> {
  var lent = List<Piece<Loan>>()
  for piece in pieces {
    lent.push(match piece {
      :run(styled) => run(styled.text, Loan { id: styled.tag }, styled.mode)
      :object(id) => :object(Loan { id })
      :block_edge => :block_edge
    })
  }

  lent
}

test "every tag comes back, and its type changes no answer" (
  pieces: List<Piece<Int>>,
  trim_lines: Bool,
  joins: Bool,
  at: Position,
) {
  (returned, answers) = use_every_call(lend_all(pieces), trim_lines, joins, at)
  expect settle_all(returned) == clean(pieces, trim_lines, joins).pieces
  expect answers == use_every_call(pieces, trim_lines, joins, at).1
}
