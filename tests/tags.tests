// SPEC.md allows a tag of any type. These tests see only what a caller does.
import whitespace { Piece, Run, clean, run }

unique type Image { id: Int }

test "a tag that can't be copied can be taken back" {
  var pieces = clean([run(" a  ", Image { id: 1 }), :object(Image { id: 2 })]).pieces
  expect pieces.pop() is :object(image) and image.id == 2
  expect pieces.pop() is :run(styled) and styled.text == "a " and styled.tag.id == 1
}

// This can be neither copied nor dropped.
unique type Loan { id: Int } must finish

fn Loan.settle(take self) -> Int {
  Loan { id } = take self
  id
}

fn settle_all(take pieces: List<Piece<Loan>>) -> List<Piece<Int>> {
  var settled = List<Piece<Int>>()
  for piece in take pieces {
    settled.push(match take piece {
      :run(Run { text, tag, mode }) => run(text, tag.settle(), mode)
      :object(tag) => :object(tag.settle())
      :block_edge => :block_edge
    })
  }

  settled
}

test "a tag that must be finished is accepted, and handed back" {
  pieces = clean([run(" a  ", Loan { id: 1 }), :object(Loan { id: 2 })]).pieces
  expect settle_all(pieces) == [run("a ", 1), :object(2)]
}
