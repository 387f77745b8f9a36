// A conflict says where it is, and has what was expected and what was found the right way round.
// These tests give the exact words, and true_conflicts.tests checks many more against the values.

import delta { Answer, Differ, Job, Leaf, OneOf2, Optional, Record2, Variant2 }
import delta { apply, compose, convert, diff, optional, plain, record2, variant2 }
import ./helpers { refusal, refusal_to_compose }
import ./samples { letters, names, ports, web }

type Point = (Int, Int)
type PointPatch = Record2<Leaf<Int>, Leaf<Int>>

fn point(take job: Job<Point, PointPatch>) -> Answer<Point, PointPatch> {
  record2(job, xy => xy, (x, y) => (x, y), "x", plain, "y", plain)
}

type MarkPatch = Optional<Point, PointPatch>

fn mark(take job: Job<Point?, MarkPatch>) -> Answer<Point?, MarkPatch> { optional(job, point) }

// The patch from `expected` to `next` meets `found`, both as a value and as what another patch has
// made of `start`. Returns the conflict, which has to be the same both ways.
fn conflict_both_ways<T: Copy, P: Copy>(
  differ: Differ<T, P>,
  start: T,
  found: T,
  expected: T,
  next: T,
) -> Text {
  patch = diff(differ, expected, next)
  _ = apply(differ, found, patch) catch conflict {
    expect compose(differ, diff(differ, start, found), patch) fails other and other == conflict
    return "{conflict}"
  }

  "accepted"
}

test "a conflict names the field that it's in" {
  expect conflict_both_ways(point, (0, 0), (1, 0), (2, 0), (3, 0)) == "x: expected 2, but found 1"
  expect conflict_both_ways(point, (0, 0), (0, 1), (0, 2), (0, 3)) == "y: expected 2, but found 1"
}

test "of several mismatches, a conflict names the first" {
  expect conflict_both_ways(point, (0, 0), (1, 1), (2, 2), (3, 3)) == "x: expected 2, but found 1"
  expect conflict_both_ways(mark, none, (1, 1), (2, 2), none) == "x: expected 2, but found 1"
}

type Side = OneOf2<Int, Int>
type SidePatch = Variant2<Side, Leaf<Int>, Leaf<Int>>

fn side(take job: Job<Side, SidePatch>) -> Answer<Side, SidePatch> {
  variant2(job, all => all, all => all, "left", plain, "right", plain)
}

test "a conflict names the case that it's in" {
  expect conflict_both_ways(side, :first(0), :first(1), :first(2), :first(3))
    == "left: expected 2, but found 1"
  expect conflict_both_ways(side, :second(0), :second(1), :second(2), :second(3))
    == "right: expected 2, but found 1"
}

type Loose = OneOf2<Int, Int?>
type LoosePatch = Variant2<Loose, Leaf<Int>, Optional<Int, Leaf<Int>>>

// Neither case has a name, so a conflict has to ask their differs what they expect.
fn loose(take job: Job<Loose, LoosePatch>) -> Answer<Loose, LoosePatch> {
  variant2(
    job,
    all => all,
    all => all,
    "",
    number => convert<Int, Int, Leaf<Int>>(number, n => n, n => n, plain),
    "",
    maybe => optional(maybe, plain),
  )
}

test "a nameless case is described by the value that a patch expects or leaves" {
  expect conflict_both_ways(loose, :second(none), :second(5), :first(2), :first(3))
    == "expected 2, but found 5"
  expect conflict_both_ways(loose, :first(0), :first(1), :second(none), :second(3))
    == "expected none, but found 1"
}

test "a whole positional list of another size is refused by the two sizes" {
  removal = diff(ports, web([80, 443, 8080]), Map())
  expect refusal(ports, web([80, 8080]), removal) == `["web"]: expected 3 items, but found 2 items`
  expect refusal(ports, web([22, 80, 443, 8080]), removal)
    == `["web"]: expected 3 items, but found 4 items`
  expect refusal(ports, web([81]), removal) == `["web"]: expected 3 items, but found 1 item`
  expect refusal(ports, web([80, 444, 8080]), removal) == `["web"][1]: expected 443, but found 444`
  expect refusal_to_compose(ports, diff(ports, Map(), web([80, 8080])), removal)
    == `["web"]: expected 3 items, but found 2 items`
}

test "a whole list in another order is refused by an item that's out of place" {
  removal = diff(names, letters("abc"), none)
  expect refusal(names, letters("cba"), removal) == "[c]: expected c at 2, but found c at 0"
  expect refusal(names, letters("ac"), removal) == `[b]: expected "b", but found nothing`
}

test "a whole list by id is refused by an extra item, or by both lists if an id is repeated" {
  removal = diff(names, letters("abc"), none)
  expect refusal(names, letters("dabc"), removal) == `[d]: expected nothing, but found "d"`
  expect refusal(names, letters("aabc"), removal)
    == `expected ["a", "b", "c"], but found ["a", "a", "b", "c"]`
}

test "a patch that expects a whole list can't follow one that leaves it in another order" {
  earlier = diff(names, each(none, letters("abc")), letters("cba"))
  expect refusal_to_compose(names, earlier, diff(names, letters("abc"), none))
    == "[c]: expected c at 2, but found c at 0"
}
