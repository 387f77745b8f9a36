// A patch that expects a whole value expects the counts in it exactly, under any combinator.

import delta { Answer, Count, Differ, Empty, Entries, Items, Job, OneOf2, Optional, Variant2 }
import delta { compose, count, diff, report }
import ./helpers { refusal }
import ./stocks { Part, PartPatch, bolts, shelf, stocked }

// Removes `ten`, which holds a count of 10 at `path`, and then adds `seven`, which holds a 7 there.
fn check_exact<T: Copy, P: Copy>(differ: Differ<T, P>, nothing: T, ten: T, seven: T, path: Str) {
  removal = diff(differ, ten, nothing)
  addition = diff(differ, nothing, seven)
  mismatch = "{path}expected 10, but found 7"
  expect refusal(differ, seven, removal) == mismatch
  expect compose(differ, addition, removal) fails conflict and "{conflict}" == mismatch

  both = compose(differ, removal, addition)
  expect report(differ, both) == "~ {path}10 -> 7"
  expect refusal(differ, seven, both) == mismatch
}

test "a count that's replaced by way of a negative number is expected exactly" {
  check_exact(count, -1, 10, 7, "")
}

test "a count in a replaced optional is expected exactly" {
  check_exact<Int?, Optional<Int, Count>>(job => delta.optional(job, count), none, 10, 7, "")
}

type Bin = OneOf2<(), Part>
type BinPatch = Variant2<Bin, Empty, PartPatch>

fn bin(take job: Job<Bin, BinPatch>) -> Answer<Bin, BinPatch> {
  delta.variant2(job, all => all, all => all, "empty", delta.empty, "full", stocked)
}

test "a count in a replaced variant is expected exactly" {
  check_exact(bin, :first(()), :second(bolts(10)), :second(bolts(7)), "full.stock: ")
}

test "a count in a map's replaced entry is expected exactly" {
  check_exact<Map<Text, Int>, Entries<Text, Int, Count>>(
    job => delta.text_map(job, count),
    Map(),
    Map.of_pairs([("bolt", 10)]),
    Map.of_pairs([("bolt", 7)]),
    `["bolt"]: `,
  )
}

fn row(take job: Job<List<Int>, Items<Int, Count>>) -> Answer<List<Int>, Items<Int, Count>> {
  delta.list(job, count)
}

test "a count in a replaced item of either kind of list is expected exactly" {
  check_exact(row, [], [10], [7], "[0]: ")
  check_exact(shelf, [], [bolts(10)], [bolts(7)], "[bolt].stock: ")
}

test "a count in a list that's replaced by way of a repeated id is expected exactly" {
  twins = [bolts(1), bolts(2)]
  both = compose(shelf, diff(shelf, [bolts(10)], twins), diff(shelf, twins, [bolts(7)]))
  expect report(shelf, both) == "~ [bolt].stock: 10 -> 7"
  expect refusal(shelf, [bolts(7)], both) == "[bolt].stock: expected 10, but found 7"
}

type Rows = Map<Text, List<Int>>
type RowsPatch = Entries<Text, List<Int>, Items<Int, Count>>

fn rows(take job: Job<Rows, RowsPatch>) -> Answer<Rows, RowsPatch> { delta.text_map(job, row) }

type MaybeRowsPatch = Optional<Rows, RowsPatch>

fn maybe_rows(take job: Job<Rows?, MaybeRowsPatch>) -> Answer<Rows?, MaybeRowsPatch> {
  delta.optional(job, rows)
}

test "every count in a whole value is reported by its numbers" {
  removal = diff(rows, Map.of_pairs([("a", [1, 2])]), Map())
  addition = diff(rows, Map(), Map.of_pairs([("a", [4, 0])]))
  expect report(rows, compose(rows, removal, addition)).lines()
    == [`~ ["a"][0]: 1 -> 4`, `~ ["a"][1]: 2 -> 0`]
}

test "a count in a whole list whose size changes is reported by its numbers" {
  before: Rows = Map.of_pairs([("a", [1, 2])])
  after: Rows = Map.of_pairs([("a", [4])])
  by_numbers = [`~ ["a"][0]: 1 -> 4`, `- ["a"][1]: 2`]
  by_empty = compose(rows, diff(rows, before, Map()), diff(rows, Map(), after))
  expect report(rows, by_empty).lines() == by_numbers

  by_none = compose(maybe_rows, diff(maybe_rows, before, none), diff(maybe_rows, none, after))
  expect report(maybe_rows, by_none).lines() == by_numbers

  expect report(rows, diff(rows, before, after)).lines()
    == [`~ ["a"][0]: n -> n + 3`, `- ["a"][1]: 2`]
}

type Crate = OneOf2<(Int, Int?), ()>
type CratePatch = Variant2<Crate, delta.Record2<Count, Optional<Int, Count>>, Empty>

// Its counts are reached by every way of passing on a job that the tests above leave out.
fn crate(take job: Job<Crate, CratePatch>) -> Answer<Crate, CratePatch> {
  delta.variant2(
    job,
    all => all,
    all => all,
    "full",
    held => delta.record2(
      held,
      both => both,
      (stock, spare) => (stock, spare),
      "stock",
      stock => delta.convert<Int, Int, Count>(stock, n => n, n => n, count),
      "spare",
      spare => delta.optional(spare, own => delta.convert_patch(own, p => p, p => p, count)),
    ),
    "empty",
    delta.empty,
  )
}

test "a whole value's count is exact in a first case, a first field, an optional or a conversion" {
  ten = Crate.first((10, some(10)))
  check_exact(crate, :second(()), ten, :first((7, some(10))), "full.stock: ")
  check_exact(crate, :second(()), ten, :first((10, some(7))), "full.spare: ")
}

test "an amount beside a replaced item is still reported as an amount" {
  both = compose(row, diff(row, [10, 20], [7]), diff(row, [7], [7, 25]))
  expect report(row, both).lines() == ["~ [0]: n -> n - 3", "~ [1]: 20 -> 25"]
}

test "an amount and then a removal expect the count that would lead to the removed one" {
  both = compose(shelf, diff(shelf, [bolts(50)], [bolts(47)]), diff(shelf, [bolts(7)], []))
  expect both == diff(shelf, [bolts(10)], [])
}

type Level = OneOf2<(), Int>
type LevelPatch = Variant2<Level, Empty, Count>

fn level(take job: Job<Level, LevelPatch>) -> Answer<Level, LevelPatch> {
  delta.variant2(job, all => all, all => all, "unknown", delta.empty, "", count)
}

test "a count in a nameless case is described by the least that would do" {
  expect refusal(level, :first(()), diff(level, :second(10), :second(7)))
    == "expected at least 3, but found unknown"
}
