// Cleans the runs of two paragraphs, as an HTML parser might give them, and then finds a phrase in
// the plain text and says where it is in the original.
import whitespace { Piece, run }

type Style = plain | bold | code | picture

fn paragraphs() -> List<Piece<Style>> {
  [
    run("\n    Feed the ", :plain),
    run(" hungry   otter ", :bold),
    :object(:picture),
    run("\n    twice.\n  ", :plain),
    :block_edge,
    run("  Then type\n  ", :plain),
    run("fish  -n 2", :code, :preformatted),
    run("  \n", :plain),
  ]
}

fn main() {
  cleaned = whitespace.clean(paragraphs())
  for piece in cleaned.pieces {
    match piece {
      :run(styled) => if not styled.text.is_empty() {
        Console.print("{styled.tag} [{styled.text}]")
      }
      :object(tag) => Console.print("{tag}")
      :block_edge => Console.print("---")
    }
  }

  plain = cleaned.plain_text()
  phrase = "the hungry otter"
  if plain.text.find_bytes(phrase) is some(hit)
      and plain.spans_of(hit, hit + phrase.size) is some(spans) {
    for span in spans {
      Console.print("Found in piece {span.piece}, from byte {span.start} to {span.end}.")
    }
  }
}
