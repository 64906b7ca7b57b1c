// The rule for collapsing, as the claims state it. It sees a document as one row of cells, with no
// runs in it. None of this is compiled.
import ./roles { Mode, Role, role_of }

// A byte of text, or an object or a block edge, which has no byte.
pub data Cell { role: Role, byte: u8? }

pub spec fn text_cells(bytes: [u8], mode: Mode, trim_lines: Bool) -> [Cell] {
  bytes.map(byte => Cell { role: role_of(byte, mode, trim_lines), byte })
}

// The role of the last cell, or `before` if there are none.
pub spec fn final_role(cells: [Cell], before: Role) -> Role {
  if cells.size == 0 { before } else { cells[cells.size - 1].role }
}

// The role of the first cell that isn't a space, or `after` if there's none.
pub spec fn solid_role(cells: [Cell], after: Role) -> Role {
  if cells.size == 0 {
    after
  } else if cells[0].role != :space {
    cells[0].role
  } else {
    solid_role(cells[1..], after)
  }
}

// A space survives if it's the first of its gap, and the gap has no edge at either end.
pub spec fn survives(cell: Cell, before: Role, after: Role) -> Bool {
  cell.role != :space or (before == :content and after == :content)
}

// The text that's left of some cells. `before` is the role of what comes just before them, and
// `after` is that of the first thing after them that isn't a space.
pub spec fn collapsed(cells: [Cell], before: Role, after: Role) -> [u8] {
  last = cells.last() else return []
  earlier = cells[..cells.size - 1]
  collapsed(earlier, before, if last.role == :space { after } else { last.role })
    + if survives(last, final_role(earlier, before), after) { written(last) } else { [] }
}

pub spec fn written(cell: Cell) -> [u8] {
  byte = cell.byte else return []
  if cell.role == :space { [' '] } else { [byte] }
}

// The index of each cell that survives, in order.
pub spec fn survivors(cells: [Cell], before: Role, after: Role) -> [Int] {
  range_list(0, cells.size).filter(at => survives_at(cells, at, before, after))
}

pub spec fn survives_at(cells: [Cell], at: Int, before: Role, after: Role) -> Bool {
  0 <= at < cells.size
    and survives(cells[at], final_role(cells[..at], before), solid_role(cells[at + 1..], after))
}
