// Cleans the runs of two paragraphs, as an HTML parser might give them, and then finds a word in
// the cleaned text and says where it is in the original.
import whitespace { Piece, run }

type Style = plain | bold | code | picture

fn paragraphs() -> List<Piece<Style>> {
  [
    run("\n    Feed the ", :plain),
    run(" hungry   otter ", :bold),
    :object(:picture),
    run("\n    twice.\n  ", :plain),
    :block_edge,
    run("  Then type\n  ", :plain),
    run("fish  -n 2", :code, :preformatted),
    run("  \n", :plain),
  ]
}

fn main() {
  cleaned = whitespace.clean(paragraphs())
  for piece in cleaned.pieces {
    match piece {
      :run(styled) => if not styled.text.is_empty() {
        Console.print("{styled.tag} [{styled.text}]")
      }
      :object(tag) => Console.print("{tag}")
      :block_edge => Console.print("---")
    }
  }

  if cleaned.text().find_bytes("otter") is some(hit) and cleaned.origin_of(hit) is some(origin) {
    Console.print("The otter was at byte {origin.offset} of piece {origin.piece}.")
  }
}
