import delta { Answer, Conflict, Empty, Job, Leaf, OneOf2, Record2, Variant2 }
import delta { apply, changes, compose, diff, empty, plain, record2, report, variant2 }
import ./laws { check_laws }

type Shape = circle(radius: Int) | box(width: Int, height: Int)
type ShapePatch = Variant2<Shape, Leaf<Int>, Record2<Leaf<Int>, Leaf<Int>>>

fn shape(take job: Job<Shape, ShapePatch>) -> Answer<Shape, ShapePatch> {
  variant2(
    job,
    value => match value {
      :circle(radius) => :first(radius)
      :box(width, height) => :second((width, height))
    },
    (held: OneOf2<Int, (Int, Int)>) => match held {
      :first(radius) => :circle(radius)
      :second((width, height)) => :box(width, height)
    },
    "circle",
    plain,
    "box",
    size => record2(size, both => both, (w, h) => (w, h), "width", plain, "height", plain),
  )
}

fn step(before: Shape, after: Shape) -> ShapePatch? { diff(shape, before, after) }

test "a change inside a case is reported under its name" {
  expect report(shape, step(:box(1, 2), :box(1, 3))) == "~ box.height: 2 -> 3"
  expect changes(shape, step(:circle(1), :circle(2)))[0].path == [:case("circle")]
}

test "a change of case carries both values, and expects all of the first" {
  patch = step(:box(1, 2), :circle(5))
  expect patch == some(:replaced(:box(1, 2), :circle(5)))
  expect report(shape, patch) == `~ box {width: 1, height: 2} -> circle(5)`
  expect apply(shape, :box(1, 3), patch) fails refusal
    and "{refusal}" == "box.height: expected 2, but found 3"
}

test "a change inside one case refuses another" {
  wider = step(:box(1, 2), :box(3, 2))
  expect apply(shape, :circle(1), wider) fails refusal
    and "{refusal}" == "expected box, but found circle(1)"

  expect compose(shape, step(:circle(1), :circle(2)), wider) fails Conflict {
    expected: some("box"),
    found: some("circle"),
    ..,
  }
}

test "leaving a case and coming back reports only what differs" {
  both = compose(shape, step(:box(1, 2), :circle(5)), step(:circle(5), :box(1, 3)))
  expect report(shape, both) == "~ box.height: 2 -> 3"
}

type Lamp = off | on(level: Int)
type LampPatch = Variant2<Lamp, Empty, Leaf<Int>>

fn lamp(take job: Job<Lamp, LampPatch>) -> Answer<Lamp, LampPatch> {
  variant2(
    job,
    value => if value is :on(level) { :second(level) } else { :first(()) },
    (held: OneOf2<(), Int>) => if held is :second(level) { :on(level) } else { :off },
    "off",
    empty,
    "on",
    plain,
  )
}

test "a case that holds nothing is shown by its name" {
  expect report(lamp, diff(lamp, :off, :on(3))) == "~ off -> on(3)"
}

test "variants keep the laws" {
  check_laws(shape, [Shape.circle(1), :circle(2), :box(1, 1), :box(1, 2), :box(2, 1), :box(2, 2)])
  check_laws(lamp, [Lamp.off, :on(1), :on(2)])
}

// A variant whose first "case" is a nameless group: all the cases of Shape.
type Mark = drawn(Shape) | erased
type MarkPatch = Variant2<Mark, ShapePatch, Empty>

fn mark(take job: Job<Mark, MarkPatch>) -> Answer<Mark, MarkPatch> {
  variant2(
    job,
    value => if value is :drawn(drawn) { :first(drawn) } else { :second(()) },
    (held: OneOf2<Shape, ()>) => if held is :first(drawn) { :drawn(drawn) } else { :erased },
    "",
    shape,
    "erased",
    empty,
  )
}

test "a nameless group's cases are reported as the variant's own" {
  wider = diff(mark, :drawn(:box(1, 2)), :drawn(:box(3, 2)))
  expect report(mark, wider) == "~ box.width: 1 -> 3"
  expect report(mark, diff(mark, :drawn(:circle(1)), :erased)) == "~ circle(1) -> erased"
  expect apply(mark, :erased, wider) fails refusal
    and "{refusal}" == "expected box, but found erased"

  squared = diff(mark, :drawn(:circle(1)), :drawn(:box(1, 1)))
  expect apply(mark, :erased, squared) fails Conflict { expected: some("circle(1)"), .. }
  check_laws(mark, [Mark.erased, :drawn(:circle(1)), :drawn(:circle(2)), :drawn(:box(1, 1))])
}
