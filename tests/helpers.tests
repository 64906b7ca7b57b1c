// What several files of tests share. The models' own rules don't belong here.
import whitespace { Piece, run }

// A document that's written with a | between its pieces. "#" is a block edge, and "@" starts an
// object, whose tag is the rest. A run is collapsible unless it starts with "line:" or "pre:".
pub fn parse(document: Str) -> List<Piece<Text>> {
  document.split('|').map(part => parse_piece(part))
}

fn parse_piece(part: Str) -> Piece<Text> {
  if part == "#" { return :block_edge }
  if part.strip_prefix("@") is some(tag) { return :object(tag) }
  if part.strip_prefix("line:") is some(text) { return run(text, "", :line_preserving) }
  if part.strip_prefix("pre:") is some(text) { return run(text, "", :preformatted) }
  run(part, "")
}

// Each document that's made by splitting one of these runs in two, between characters.
pub fn splits_of(pieces: [Piece<Int>]) -> List<List<Piece<Int>>> {
  var splits = List<List<Piece<Int>>>()
  for index, piece in pieces {
    :run(styled) = piece else continue
    for at in 0..=styled.text.size {
      if not styled.text.is_boundary(at) { continue }
      var split = copy pieces
      split[index] = run(styled.text[..at], styled.tag, styled.mode)
      split.insert(index + 1, run(styled.text[at..], styled.tag, styled.mode))
      splits.push(split)
    }
  }

  splits
}
