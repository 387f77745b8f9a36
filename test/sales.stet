// Composes a day's sales of up to 100,000 parts, one at a time. A script isn't optimized, and the
// limit on a day is still far less than if each sale went over all those before it.

import delta { Answer, Count, ItemsById, Job, Leaf, Record2, apply, compose, diff, report_lines }
import random
import tasks
import ./timing { Timer }

data Part { name: Text, stock: Int = 100 }
type ShelfPatch = ItemsById<Text, Part, Record2<Leaf<Text>, Count>>

fn shelf(take job: Job<List<Part>, ShelfPatch>) -> Answer<List<Part>, ShelfPatch> {
  delta.list_by_id(
    job,
    item => item.name,
    (a, b) => a < b,
    name => name,
    item => delta.record2(
      item,
      value => (value.name, value.stock),
      (name, stock) => Part { name, stock },
      "name",
      delta.text,
      "stock",
      delta.count,
    ),
  )
}

fn opening(size: Int) -> List<Part> { List.filled_by(size, at => Part { name: "p{at}" }) }

// The parts as they are now, and one patch for all that has happened to them.
data Day { parts: List<Part>, patch: ShelfPatch? = none }

fn Day.record(edit self, take step: ShelfPatch?) { @patch = compose(shelf, @patch.take(), step) }

fn Day.sell(edit self, at: Int) {
  before = @parts[at]
  @parts[at].stock -= 1
  @record(diff(shelf, [before], [@parts[at]]))
}

fn Day.rearrange(edit self, change: fn(edit List<Part>)) {
  before = @parts
  change(edit @parts)
  @record(diff(shelf, before, @parts))
}

fn sells_after_an_addition(size: Int, rounds: Int) -> Bool {
  var day = Day { parts: opening(size) }
  day.rearrange(parts => parts.push(Part { name: "new" }))
  for sale in 0..rounds * size { day.sell(sale % size) }
  apply(shelf, opening(size), day.patch) == day.parts
    and report_lines(shelf, day.patch).size == size + 1
}

type Event = comes | goes | moves | comes_and_goes | goes_and_returns

fn Day.undergo(edit self, event: Event, edit rng: random.Rng) {
  from = rng.below(@parts.size)
  to = rng.below(@parts.size)
  was = @parts[from]
  new = Part { name: "new {rng.below(1 << 60)}" }
  match event {
    :comes => @rearrange(parts => parts.insert(to, new))
    :goes => @rearrange(parts => { _ = parts.remove(from) })
    :moves => @rearrange(parts => {
      _ = parts.remove(from)
      parts.insert(to, was)
    })
    :comes_and_goes => {
      @rearrange(parts => parts.insert(to, new))
      @rearrange(parts => { _ = parts.remove(to) })
    }
    :goes_and_returns => {
      @rearrange(parts => { _ = parts.remove(from) })
      @rearrange(parts => parts.insert(to, was))
    }
  }
}

// The events come in any order, among sales of any parts. Then every part is sold twice more, which
// leaves the patch with no room for another id.
fn sells_among(events: [Event], size: Int, seed: Int) -> Bool {
  var day = Day { parts: opening(size) }, rng = random.new(seed), shuffled = copy events
  rng.shuffle(edit shuffled)
  for event in shuffled {
    for _ in 0..size / events.size { day.sell(rng.below(day.parts.size)) }
    day.undergo(event, edit rng)
  }

  for sale in 0..2 * day.parts.size { day.sell(sale % day.parts.size) }
  apply(shelf, opening(size), day.patch) == day.parts
}

fn main() -> u8 {
  var timer = Timer { limits: tasks.Limits { cpu: :total(40s) } }
  for rounds in 1..=2 {
    timer.check("{rounds} of each", () => sells_after_an_addition(100_000, rounds))
  }

  busy = [Event.comes] + List.filled(10, Event.goes) + List.filled(10, Event.moves)
  timer.check("a busy day", () => sells_among(busy, 100_000, seed: 0))

  for seed, event in Event.all {
    timer.check("a part {event}", () => sells_among([event; 3], 50_000, seed))
  }

  timer.exit_code
}
