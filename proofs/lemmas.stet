// The lemmas behind the laws in proved.stet.
part of proved

// Pieces that each follow the rule in their own surroundings also follow it when they're joined.
proof fn joins_up(pieces: [Piece<Int>], cleaned: [Piece<Int>], trim_lines: Bool, count: Int) {
  require cleaned.size == pieces.size, 0 <= count <= pieces.size
  require every index, piece in pieces {
    bytes_of(cleaned[index]) == collapsed(
      piece_cells(piece, trim_lines),
      role_ending(pieces[..index], trim_lines),
      role_starting(pieces[index + 1..], trim_lines),
    )
  }

  claim rule.joined(cleaned[..count]) == collapsed(
    document_cells(pieces[..count], trim_lines),
    :edge,
    role_starting(pieces[count..], trim_lines),
  )

  if count > 0 {
    last = piece_cells(pieces[count - 1], trim_lines)
    joins_up(pieces, cleaned, trim_lines, count - 1)
    rule.solid_role_joins(last, document_cells(pieces[count..], trim_lines), :edge)
    collapsed_joins(
      document_cells(pieces[..count - 1], trim_lines),
      last,
      :edge,
      role_starting(pieces[count..], trim_lines),
    )
  }
}

proof fn collapsed_joins(a: [Cell], b: [Cell], before: Role, after: Role) {
  claim collapsed(a + b, before, after)
    == collapsed(a, before, solid_role(b, after)) + collapsed(b, final_role(a, before), after)

  if b.last() is some(last) {
    rule.solid_role_joins(b[..b.size - 1], [last], after)
    collapsed_joins(a, b[..b.size - 1], before, solid_role([last], after))
  }
}

proof fn keeps_visible(bytes: [u8], mode: Mode, trim_lines: Bool, before: Role, after: Role) {
  claim collapsed(text_cells(bytes, mode, trim_lines), before, after)
      .filter(byte => is_visible(byte))
    == bytes.filter(byte => is_visible(byte))
}

proof fn keeps_preformatted(bytes: [u8], trim_lines: Bool, before: Role, after: Role) {
  claim collapsed(text_cells(bytes, :preformatted, trim_lines), before, after) == bytes
}

proof fn keeps_line_breaks(bytes: [u8], trim_lines: Bool, before: Role, after: Role) {
  claim collapsed(text_cells(bytes, :line_preserving, trim_lines), before, after)
      .filter(byte => is_line_break(byte))
    == bytes.filter(byte => is_line_break(byte))
}

proof fn solid_role_is_found(cells: [Cell], after: Role) {
  claim solid_role(cells, after)
    == if cells.find_where(each => each.role != :space) is some(at) {
      cells[at].role
    } else {
      after
    }
}

// SPEC.md's words and the rule that `clean` claims agree on each cell.
proof fn left_of_follows_rule(cells: [Cell], at: Int) {
  require 0 <= at < cells.size

  claim left_of(cells, at)
    == if rule.survives_at(cells, at, :edge, :edge) { rule.written(cells[at]) } else { [] }

  solid_role_is_found(cells[at..], :edge)
}

// The same for the first `count` cells of some part of a document.
proof fn left_between_follows_rule(earlier: [Cell], own: [Cell], later: [Cell], count: Int) {
  require 0 <= count <= own.size

  spec before = final_role(earlier, :edge)
  spec after = solid_role(later, :edge)

  claim left_between(earlier + own + later, earlier.size, earlier.size + count)
    == collapsed(own[..count], before, solid_role(own[count..], after))

  if count > 0 {
    left_between_follows_rule(earlier, own, later, count - 1)
    left_of_follows_rule(earlier + own + later, earlier.size + count - 1)
    joins_are_invisible(earlier, own, later, count - 1)
  }
}

proof fn piece_in_document(pieces: [Piece<Int>], trim_lines: Bool, index: Int, count: Int) {
  require 0 <= index < pieces.size, 0 <= count <= bytes_of(pieces[index]).size

  spec own = piece_cells(pieces[index], trim_lines)
  spec start = start_of(pieces, trim_lines, index)

  claim left_between(document_cells(pieces, trim_lines), start, start + count) == collapsed(
    own[..count],
    role_ending(pieces[..index], trim_lines),
    solid_role(own[count..], role_starting(pieces[index + 1..], trim_lines)),
  )

  earlier = document_cells(pieces[..index], trim_lines)
  later = document_cells(pieces[index + 1..], trim_lines)
  prove document_cells(pieces, trim_lines) == earlier + own + later
  left_between_follows_rule(earlier, own, later, count)
}
