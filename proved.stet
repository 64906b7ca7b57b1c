// The rules of NOTES.md, as laws about the public calls. This file is only here for its proofs.
// The package never looks at a tag, so Int stands for any type of tag.
import ./roles { Mode, Role }
import ./rule {
  Cell, bytes_of, collapsed, document_cells, final_role, piece_cells, role_ending, role_starting,
  solid_role, text_cells,
}
import ./whitespace { Piece, clean }

// These two don't use the package's table of roles, so that a slip in it can't hide.
spec fn is_line_break(byte: u8) -> Bool { byte == 10 or byte == 13 }

spec fn is_visible(byte: u8) -> Bool {
  not is_line_break(byte) and byte != 9 and byte != 12 and byte != 32
}

// What cleaning never harms, stated for any one piece of any document.
pub fn cleaned_piece(pieces: List<Piece<Int>>, trim_lines: Bool, index: Size) -> Piece<Int> {
  require index < pieces.size

  spec piece = pieces[index]
  spec bytes = bytes_of(piece)

  // The piece keeps its place, its tag and its visible characters, in order.
  claim rule.are_alike(piece, result)
  claim bytes_of(result).filter(byte => is_visible(byte)) == bytes.filter(byte => is_visible(byte))

  // A preformatted run never changes.
  claim if piece is :run(styled) and styled.mode == :preformatted { result == piece }

  // A line-preserving run never loses a line break.
  claim if piece is :run(styled) and styled.mode == :line_preserving {
    bytes_of(result).filter(byte => is_line_break(byte))
      == bytes.filter(byte => is_line_break(byte))
  }

  spec before = role_ending(pieces[..index], trim_lines)
  spec after = role_starting(pieces[index + 1..], trim_lines)
  if pieces[index] is :run(styled) {
    proof keeps_visible(bytes, styled.mode, trim_lines, before, after)
  }

  proof keeps_preformatted(bytes, trim_lines, before, after)
  proof keeps_line_breaks(bytes, trim_lines, before, after)
  clean(pieces, trim_lines).pieces[index]
}

proof fn keeps_visible(bytes: [u8], mode: Mode, trim_lines: Bool, before: Role, after: Role) {
  claim collapsed(text_cells(bytes, mode, trim_lines), before, after)
      .filter(byte => is_visible(byte))
    == bytes.filter(byte => is_visible(byte))
}

proof fn keeps_preformatted(bytes: [u8], trim_lines: Bool, before: Role, after: Role) {
  claim collapsed(text_cells(bytes, :preformatted, trim_lines), before, after) == bytes
}

proof fn keeps_line_breaks(bytes: [u8], trim_lines: Bool, before: Role, after: Role) {
  claim collapsed(text_cells(bytes, :line_preserving, trim_lines), before, after)
      .filter(byte => is_line_break(byte))
    == bytes.filter(byte => is_line_break(byte))
}
