// The lemmas behind the laws in proved.stet.
part of proved

// Pieces that each follow the rule in their own surroundings also follow it when they're joined.
proof fn joins_up(pieces: [Piece<Int>], cleaned: [Piece<Int>], trim_lines: Bool, count: Int) {
  require cleaned.size == pieces.size, 0 <= count <= pieces.size
  require every index, piece in pieces {
    bytes_of(cleaned[index]) == collapsed(
      piece_cells(piece, trim_lines),
      role_ending(pieces[..index], trim_lines),
      role_starting(pieces[index + 1..], trim_lines),
    )
  }

  claim rule.joined(cleaned[..count]) == collapsed(
    document_cells(pieces[..count], trim_lines),
    :edge,
    role_starting(pieces[count..], trim_lines),
  )

  if count > 0 {
    last = piece_cells(pieces[count - 1], trim_lines)
    joins_up(pieces, cleaned, trim_lines, count - 1)
    rule.solid_role_joins(last, document_cells(pieces[count..], trim_lines), :edge)
    collapsed_joins(
      document_cells(pieces[..count - 1], trim_lines),
      last,
      :edge,
      role_starting(pieces[count..], trim_lines),
    )
  }
}

proof fn collapsed_joins(a: [Cell], b: [Cell], before: Role, after: Role) {
  claim collapsed(a + b, before, after)
    == collapsed(a, before, solid_role(b, after)) + collapsed(b, final_role(a, before), after)

  if b.last() is some(last) {
    rule.solid_role_joins(b[..b.size - 1], [last], after)
    collapsed_joins(a, b[..b.size - 1], before, solid_role([last], after))
  }
}

proof fn keeps_visible(bytes: [u8], mode: Mode, trim_lines: Bool, before: Role, after: Role) {
  claim collapsed(text_cells(bytes, mode, trim_lines), before, after)
      .filter(byte => is_visible(byte))
    == bytes.filter(byte => is_visible(byte))
}

proof fn keeps_preformatted(bytes: [u8], trim_lines: Bool, before: Role, after: Role) {
  claim collapsed(text_cells(bytes, :preformatted, trim_lines), before, after) == bytes
}

proof fn keeps_line_breaks(bytes: [u8], trim_lines: Bool, before: Role, after: Role) {
  claim collapsed(text_cells(bytes, :line_preserving, trim_lines), before, after)
      .filter(byte => is_line_break(byte))
    == bytes.filter(byte => is_line_break(byte))
}
