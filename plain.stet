// Lays a cleaned document out as plain text, for search and export.
import ./whitespace { Piece }

// A document's text, with a stand-in for each object and a separator between blocks.
pub type PlainText { pub readonly text: Text }

// Joins cleaned pieces. Each object's tag is its stand-in.
pub fn lay_out(pieces: [Piece<Text>], separator: Str) -> PlainText {
  last_with_text = pieces.find_last_where(piece => not own_text(piece).is_empty()) else 0
  var text = "", block_has_text = false
  for index, piece in pieces {
    if piece is :block_edge {
      if block_has_text and index < last_with_text { text.add(separator) }
      block_has_text = false
    } else if not own_text(piece).is_empty() {
      text.add(own_text(piece))
      block_has_text = true
    }
  }

  PlainText { text }
}

fn own_text(piece: Piece<Text>) -> Str {
  match piece {
    :run(styled) => styled.text
    :object(stand_in) => stand_in
    :block_edge => ""
  }
}
