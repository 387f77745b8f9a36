// Composes a day's sales of 100,000 parts, one at a time. A script isn't optimized, and the limit
// on a day is still far less than if each sale went over all those before it.

import delta { Answer, Count, ItemsById, Job, Leaf, Record2, apply, compose, diff, report_lines }
import tasks

const size = 100_000

data Part { name: Text, stock: Int = 100 }
type ShelfPatch = ItemsById<Text, Part, Record2<Leaf<Text>, Count>>

fn shelf(take job: Job<List<Part>, ShelfPatch>) -> Answer<List<Part>, ShelfPatch> {
  delta.list_by_id(
    job,
    item => item.name,
    (a, b) => a < b,
    name => name,
    item => delta.record2(
      item,
      value => (value.name, value.stock),
      (name, stock) => Part { name, stock },
      "name",
      delta.text,
      "stock",
      delta.count,
    ),
  )
}

fn opening() -> List<Part> { List.filled_by(size, at => Part { name: "p{at}" }) }

// The parts as they are now, and one patch for all that has happened to them.
data Day { parts: List<Part>, patch: ShelfPatch? = none }

fn Day.record(edit self, take step: ShelfPatch?) { @patch = compose(shelf, @patch.take(), step) }

fn Day.sell(edit self, at: Int) {
  before = @parts[at]
  @parts[at].stock -= 1
  @record(diff(shelf, [before], [@parts[at]]))
}

fn Day.rearrange(edit self, change: fn(edit List<Part>)) {
  before = @parts
  change(edit @parts)
  @record(diff(shelf, before, @parts))
}

fn Day.is_right(self) -> Bool { apply(shelf, opening(), @patch) == @parts }

fn sells_after_an_addition(rounds: Int) -> Bool {
  var day = Day { parts: opening() }
  day.rearrange(parts => parts.push(Part { name: "new" }))
  for sale in 0..rounds * size { day.sell(sale % size) }
  day.is_right() and report_lines(shelf, day.patch).size == size + 1
}

fn passes(name: Str, work: concurrent fn() -> Bool fails delta.Conflict) -> Bool {
  started = Clock.monotonic()
  is_right = tasks.isolated(limits: tasks.Limits { cpu: :total(40s) }, work) catch e {
    Console.print("{name}: {e}")
    return false
  }

  Console.print(
    "{name}: {if is_right { "right" } else { "wrong" }} in {Clock.monotonic() - started}"
  )
  is_right
}

fn main() -> u8 {
  var code: u8 = 0
  for rounds in 1..=2 {
    if not passes("{rounds} of each part", () => sells_after_an_addition(rounds)) { code = 1 }
  }

  code
}
