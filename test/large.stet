// Runs every operation on a wide map, a long list, a list of counts and a deep chain.

import delta { Answer, Differ, Entries, Items, Job, Leaf, Optional, Record2 }
import delta { apply, changes, compose, diff, invert, plain }
import tasks

const width = 1_000_000
const depth = 2_000

type Numbers = Map<Int, Int>
type NumbersPatch = Entries<Int, Int, Leaf<Int>>

fn numbers(take job: Job<Numbers, NumbersPatch>) -> Answer<Numbers, NumbersPatch> {
  delta.map(job, (a, b) => a < b, key => "{key}", plain)
}

type LinesPatch = Items<Text, Leaf<Text>>

fn lines(take job: Job<List<Text>, LinesPatch>) -> Answer<List<Text>, LinesPatch> {
  delta.list(job, delta.text)
}

type StocksPatch = Items<Int, delta.Count>

fn stocks(take job: Job<List<Int>, StocksPatch>) -> Answer<List<Int>, StocksPatch> {
  delta.list(job, delta.count)
}

data Link { value: Int, next: Link? }
type LinkPatch = distinct Box<Record2<Leaf<Int>, Optional<Link, LinkPatch>>>

fn link(take job: Job<Link, LinkPatch>) -> Answer<Link, LinkPatch> {
  // allow(may-not-terminate): each call is about a smaller part of a value or a patch.
  delta.recursive(
    job,
    patch => patch.value,
    LinkPatch,
    node => delta.record2(
      node,
      parts => (parts.value, parts.next),
      (value, next) => Link { value, next },
      "value",
      plain,
      "next",
      next => delta.optional(next, link),
    ),
  )
}

fn chain(value: Int, size: Int = depth) -> Link {
  var head = Link { value, next: none }
  for _ in 1..size { head = Link { value, next: head } }
  head
}

data Wrong { name: Text }

fn check<T: Copy + Equal, P: Copy>(
  name: Str,
  differ: Differ<T, P>,
  a: T,
  b: T,
  c: T,
  changed: Int,
) {
  started = Clock.monotonic()
  first = diff(differ, a, b)
  both = compose(differ, first, diff(differ, b, c))
  is_right = apply(differ, a, both) == c
    and apply(differ, c, invert(differ, both)) == a
    and changes(differ, first).size == changed
    and not delta.show(differ, a).is_empty()

  if not is_right { fail Wrong { name } }
  Console.print("{name}: {Clock.monotonic() - started}")
}

fn numbers_from(first: Int) -> Numbers {
  Map.of_pairs(List.filled_by(width, at => (first + at, at)))
}

fn refuse_a_long_chain() {
  cut = diff(link, chain(1, 8_000), chain(1, 1))
  _ = apply(link, chain(2, 8_000), cut) catch _ { return }
  fail Wrong { name: "refusal" }
}

fn main() {
  tasks.isolated(limits: tasks.Limits { memory: 256 << 20 }, refuse_a_long_chain)
  check("map", numbers, numbers_from(0), numbers_from(10), numbers_from(20), changed: width + 10)

  text = List.filled_by(width, at => "line {at}")
  var longer = copy text
  longer.insert(width / 2, "new")
  check("list", lines, text, longer, text.reversed(), changed: 1)

  stock = List.filled_by(width, at => at)
  check(
    "stocks",
    stocks,
    stock,
    stock.reversed(),
    stock.map(n => Int.max_value() - n),
    changed: width,
  )

  check("chain", link, chain(1), chain(2), chain(3), changed: depth)
}
