// A part's operations as plain functions, and what its laws say of them. The proofs about loops use
// these, since they need a value for every item, and not only for those that a call gets to.

part of delta

import ../laws { Kind, Part, Patch, Trial, Value, answers, answers_on, is_lawful, use_laws }
import ../laws { same_entries, same_items }

spec fn matches(part: Part, a: Value, b: Value) -> Bool {
  ask(part, :diff(a, b, :ordinary)) is :diffed(none)
}

spec fn seems_same<T: Copy + Owned, P: Copy + Owned>(part: Differ<T, P>, a: T, b: T) -> Bool {
  ask(part, :same(a, b)) is :same(true)
}

spec fn changed(part: Part, value: Value, patch: Patch) -> Value? {
  if ask(part, :apply(value, patch)) is :value(end) { some(end) } else { none }
}

spec fn inverted(part: Part, patch: Patch) -> Patch {
  if ask(part, :invert(patch)) is :patch(inverse) { inverse } else { patch }
}

spec fn joined(part: Part, first: Patch, second: Patch) -> Patch? {
  if ask(part, :compose(first, second)) is :patch(both) { some(both) } else { none }
}

spec fn is_sound(part: Part, kind: Kind) -> Bool { is_lawful(part, kind) and answers(part) }

spec fn turns(part: Part, kind: Kind, patch: Patch, a: Value, b: Value) -> Bool {
  changed(part, a, patch) is some(end) and kind(end) == kind(b)
}

spec fn of_one_kind(kind: Kind, one: Value?, other: Value?) -> Bool {
  if one is some(a) { other is some(b) and kind(a) == kind(b) } else { other is none }
}

proof fn use_answers(part: Part, earlier: Patch?, later: Patch?, a: Value, b: Value) {
  require answers(part)
  claim answers_on(part, Trial { a, b, earlier, later })
}

proof fn part_reaches(part: Part, kind: Kind, a: Value, b: Value) {
  require is_sound(part, kind)
  claim ask(part, :diff(a, b, :ordinary)) is :diffed(_)
  claim matches(part, a, b) == (kind(a) == kind(b))
  claim if ask(part, :diff(a, b, :ordinary)) is :diffed(some(patch)) {
    turns(part, kind, patch, a, b)
  }

  use_answers(part, diff(part, a, b), none, a, b)
}

proof fn part_compares<T: Copy + Owned, P: Copy + Owned>(
  part: Differ<T, P>,
  kind: pure fn(T) -> T,
  a: T,
  b: T,
) {
  require is_lawful(part, kind)
  claim if seems_same(part, a, b) { identical(kind(a), kind(b)) }

  use_laws(part, kind, none, none, a, b)
}

proof fn part_is_fair(part: Part, kind: Kind, patch: Patch, a: Value, b: Value) {
  require is_sound(part, kind)
  claim if kind(a) == kind(b) {
    of_one_kind(kind, changed(part, a, patch), changed(part, b, patch))
  }

  use_laws(part, kind, patch, none, a, b)
  use_answers(part, patch, none, b, b)
}

proof fn part_undoes(part: Part, kind: Kind, patch: Patch, a: Value, b: Value) {
  require is_sound(part, kind)
  claim turns(part, kind, patch, a, b) == turns(part, kind, inverted(part, patch), b, a)

  use_laws(part, kind, patch, none, a, b)
  use_answers(part, inverted(part, patch), none, b, b)
}

proof fn part_composes(part: Part, kind: Kind, first: Patch, second: Patch, a: Value) {
  require is_sound(part, kind)
  claim of_one_kind(
    kind,
    if joined(part, first, second) is some(both) { changed(part, a, both) } else { none },
    if changed(part, a, first) is some(middle) { changed(part, middle, second) } else { none },
  )

  use_laws(part, kind, first, second, a, a)
  use_answers(part, joined(part, first, second), none, a, a)
  if changed(part, a, first) is some(middle) { use_answers(part, second, none, middle, middle) }
}
