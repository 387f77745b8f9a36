// Parts whose stock is a count, for the tests of `count`.

import delta { Answer, Count, ItemsById, Job, Leaf, Record2 }

pub data Part { name: Text = "bolt", stock: Int }

pub type PartPatch = Record2<Leaf<Text>, Count>
pub type ShelfPatch = ItemsById<Text, Part, PartPatch>

pub fn stocked(take job: Job<Part, PartPatch>) -> Answer<Part, PartPatch> {
  delta.record2(
    job,
    value => (value.name, value.stock),
    (name, stock) => Part { name, stock },
    "name",
    delta.text,
    "stock",
    delta.count,
  )
}

pub fn shelf(take job: Job<List<Part>, ShelfPatch>) -> Answer<List<Part>, ShelfPatch> {
  delta.list_by_id(job, item => item.name, (a, b) => a < b, name => name, stocked)
}

pub fn bolts(stock: Int) -> Part { Part { stock } }

// A part for each letter, with the stock at the same position.
pub fn parts_named(letters: Str, stocks: List<Int>) -> List<Part> {
  List.filled_by(stocks.size, at => Part { name: letters[at..at + 1], stock: stocks[at] })
}

pub fn restock(before: Int, after: Int) -> PartPatch? {
  delta.diff(stocked, bolts(before), bolts(after))
}
