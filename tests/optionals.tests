import delta { Answer, Conflict, Job, Leaf, Optional, Record2 }
import delta { compose, diff, optional, plain, record2, report, show }
import ./helpers { refusal }
import ./laws { check_laws }

type Point = (Int, Int)
type MarkPatch = Optional<Point, Record2<Leaf<Int>, Leaf<Int>>>

fn mark(take job: Job<Point?, MarkPatch>) -> Answer<Point?, MarkPatch> {
  optional(job, point => record2(point, xy => xy, (x, y) => (x, y), "x", plain, "y", plain))
}

fn step(before: Point?, after: Point?) -> MarkPatch? { diff(mark, before, after) }

test "an optional is added, removed or changed inside" {
  expect report(mark, step(none, (1, 2))) == `+ {x: 1, y: 2}`
  expect report(mark, step((1, 2), none)) == `- {x: 1, y: 2}`
  expect report(mark, step((1, 2), (1, 3))) == "~ y: 2 -> 3"
  expect show(mark, none) == "none"
}

test "a conflict names the first difference from what was expected" {
  expect refusal(mark, (1, 9), step((1, 2), none)) == "y: expected 2, but found 9"
  expect refusal(mark, (1, 2), step(none, (1, 2))) == `expected nothing, but found {x: 1, y: 2}`
  expect refusal(mark, none, step((1, 2), none)) == `expected {x: 1, y: 2}, but found nothing`
  expect refusal(mark, none, step((1, 2), (1, 3))) == "expected a value, but found nothing"
}

test "a change and then a removal carry the value from before the change" {
  expect compose(mark, step((1, 2), (1, 3)), step((1, 3), none)) == step((1, 2), none)
}

test "a composition's conflict has what the later patch expects and the earlier one leaves" {
  expect compose(mark, step((1, 2), (1, 3)), step((1, 9), none)) fails Conflict {
    expected: some("9"),
    found: some("3"),
    ..,
  }
}

test "a removal and then an addition report only what differs" {
  expect report(mark, compose(mark, step((1, 2), none), step(none, (1, 3)))) == "~ y: 2 -> 3"
}

test "an addition and its removal report nothing, but still expect nothing to be there" {
  both = compose(mark, step(none, (1, 2)), step((1, 2), none))
  expect report(mark, both) == ""
  expect refusal(mark, (5, 5), both) == `expected nothing, but found {x: 5, y: 5}`
}

type TwicePatch = Optional<Point?, MarkPatch>

fn twice(take job: Job<Point??, TwicePatch>) -> Answer<Point??, TwicePatch> { optional(job, mark) }

test "optionals keep the laws, even one inside another" {
  marks: List<Point?> = [none, (1, 1), (1, 2), (2, 1), (2, 2)]
  check_laws(mark, marks)

  var nested: List<Point??> = marks.map(inner => some(inner))
  nested.push(none)
  check_laws(twice, nested)
  expect report(twice, diff(twice, none, some(none))) == "+ none"
}

type Trail = List<Point?>
type TrailPatch = delta.Items<Point?, MarkPatch>

fn trail(take job: Job<Trail, TrailPatch>) -> Answer<Trail, TrailPatch> { delta.list(job, mark) }

type Pins = Map<Text, Point?>
type PinsPatch = delta.Entries<Text, Point?, MarkPatch>

fn pins(take job: Job<Pins, PinsPatch>) -> Answer<Pins, PinsPatch> { delta.text_map(job, mark) }

test "an item or a key that's set to none isn't reported as removed" {
  expect report(trail, diff(trail, [some((1, 2))], [none])) == `~ [0]: {x: 1, y: 2} -> none`
  expect report(trail, diff(trail, [some((1, 2))], [])) == `- [0]: {x: 1, y: 2}`

  pinned: Pins = Map.of_pairs([("a", some((1, 2)))])
  clearing = diff(pins, pinned, Map.of_pairs([("a", none)]))
  expect report(pins, clearing) == `~ ["a"]: {x: 1, y: 2} -> none`
  expect report(pins, diff(pins, pinned, Map())) == `- ["a"]: {x: 1, y: 2}`
}
