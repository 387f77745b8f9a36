// Rows and tables whose items may be none, for the tests that follow a path by hand.

import delta { Answer, Entries, Items, Job, Leaf, OneOf3, Optional, Variant3 }

pub type Column = Int where 0 <= it <= 1
pub type Cell = number(Int) | row(List<Cell?>) | table(Map<Column, Cell?>)

pub type SlotPatch = Optional<Cell, CellPatch>
pub type RowPatch = Items<Cell?, SlotPatch>

pub type CellPatch =
  distinct Box<Variant3<Cell, Leaf<Int>, RowPatch, Entries<Column, Cell?, SlotPatch>>>

pub fn slot(take job: Job<Cell?, SlotPatch>) -> Answer<Cell?, SlotPatch> {
  delta.optional(job, cell)
}

// The cases have no names, so that a path has only indexes and keys.
fn cell(take job: Job<Cell, CellPatch>) -> Answer<Cell, CellPatch> {
  delta.recursive(
    job,
    patch => patch.value,
    CellPatch,
    cases => delta.variant3(
      cases,
      value => match take value {
        :number(n) => :first(n)
        :row(items) => :second(items)
        :table(cells) => :third(cells)
      },
      (take held: OneOf3<Int, List<Cell?>, Map<Column, Cell?>>) => match take held {
        :first(n) => :number(n)
        :second(items) => :row(items)
        :third(cells) => :table(cells)
      },
      "",
      delta.plain,
      "",
      items => delta.list(items, slot),
      "",
      cells => delta.map(cells, (a, b) => a < b, key => "{key}", slot),
    ),
  )
}

pub fn simple_values() -> List<Cell?> { [none, some(:number(1)), some(:number(2))] }

// Every row and table of up to two of these.
pub fn holders(values: [Cell?]) -> List<Cell?> {
  var rows: List<List<Cell?>> = [[]]
  for first in values {
    rows.push([first])
    for second in values { rows.push([first, second]) }
  }

  var all = List<Cell?>()
  for items in rows {
    all.push(Cell.row(items))
    all.push(Cell.table(Map.of_pairs(List.filled_by(items.size, at => (Column(at), items[at])))))
  }

  all
}
