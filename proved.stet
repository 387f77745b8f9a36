// The package's laws, and proofs that a combinator keeps them if its parts' differs do. Users can't
// import this file.
//
// The parts' differs are parameters, of which a proof knows nothing but the laws. Their types have
// to be fixed, so they diff Ints, and their patches have room for two.

import ./delta { Answer, Differ, Job, Leaf, OneOf2, Optional, Record2, Variant2 }
import ./delta { apply, compose, diff, invert }

// Returns none if the patch is refused.
fn applied<T: Copy + Owned, P>(differ: Differ<T, P>, take value: T, take patch: P?) -> T? {
  some(apply(differ, value, patch) catch _ { return none })
}

// Returns none if the patches don't compose.
fn composed<T, P: Owned>(differ: Differ<T, P>, take earlier: P?, take later: P?) -> P?? {
  some(compose(differ, earlier, later) catch _ { return none })
}

// Only equal values have no patch, and the patch between two values turns one into the other.
spec fn reaches<T: Copy + Owned, P: Copy + Owned>(differ: Differ<T, P>, a: T, b: T) -> Bool {
  if diff(differ, a, b) returns patch {
    (patch is none) == identical(a, b)
      and if applied(differ, a, patch) returns patched { identical(patched, some(b)) }
  }
}

// A patch turns a into b just if its inverse turns b into a.
spec fn undoes<T: Copy + Owned, P: Copy + Owned>(
  differ: Differ<T, P>,
  patch: P?,
  a: T,
  b: T,
) -> Bool {
  if invert(differ, patch) returns inverse
      and applied(differ, a, patch) returns forward
      and applied(differ, b, inverse) returns back {
    identical(forward, some(b)) == identical(back, some(a))
  }
}

// Composing two patches and applying the result ends just as applying them in turn does, whether
// that's with a value or a refusal.
spec fn composes<T: Copy + Owned, P: Copy + Owned>(
  differ: Differ<T, P>,
  earlier: P?,
  later: P?,
  start: T,
) -> Bool {
  if composed(differ, earlier, later) returns both
      and applied(differ, start, earlier) returns middle {
    match middle {
      none => if both is some(patch) and applied(differ, start, patch) returns end { end is none }
      some(value) => if applied(differ, value, later) returns in_turn {
        match both {
          none => in_turn is none
          some(patch) => if applied(differ, start, patch) returns end { identical(end, in_turn) }
        }
      }
    }
  }
}

// What a proof assumes of a part.
spec fn is_lawful<T: Copy + Owned, P: Copy + Owned>(differ: Differ<T, P>) -> Bool {
  (every a: T {
    every b: T { reaches(differ, a, b) }
  })
    and (every patch: P? {
      every a: T {
        every b: T { undoes(differ, patch, a, b) }
      }
    })
    and every earlier: P? {
      every later: P? {
        every start: T { composes(differ, earlier, later, start) }
      }
    }
}

// Any two values and any two patches. What's claimed of every Trial is the same as `is_lawful`.
pub data Trial<T, P> { a: T, b: T, earlier: P?, later: P? }

spec fn passes<T: Copy + Owned, P: Copy + Owned>(differ: Differ<T, P>, trial: Trial<T, P>) -> Bool {
  reaches(differ, trial.a, trial.b)
    and undoes(differ, trial.earlier, trial.a, trial.b)
    and composes(differ, trial.earlier, trial.later, trial.a)
}

type Patch = (Int, Int)
type Part = Differ<Int, Patch>

// Tells the prover which values and patches to try a part's laws on.
proof fn use_laws(part: Part, earlier: Patch?, later: Patch?, a: Int, b: Int) {
  require is_lawful(part)
  claim reaches(part, a, b), undoes(part, earlier, a, b), composes(part, earlier, later, a)
}

// The harm of a missed conflict is that content is overwritten and lost. Then two different values
// would be patched to the same one.
pub proof fn no_content_is_lost(differ: Part, patch: Patch?, a: Int, b: Int) {
  require is_lawful(differ)
  claim if applied(differ, a, patch) returns some(end)
      and applied(differ, b, patch) returns some(other_end)
      and end == other_end
      and invert(differ, patch) returns inverse
      and applied(differ, end, inverse) returns _ {
    a == b
  }
}

pub proof fn leaf_is_lawful(
  equal: pure fn(Int, Int) -> Bool,
  format: pure fn(Int) -> Text,
  trial: Trial<Int, Leaf<Int>>,
) {
  require every a: Int {
    every b: Int { equal(a, b) == (a == b) }
  }

  claim passes(job => delta.leaf(job, equal, format), trial)
}

pub proof fn leaf_refuses_other_content(value: Int, before: Int, after: Int) {
  claim if applied<Int, Leaf<Int>>(delta.plain, value, Leaf { before, after }) returns patched {
    patched == if value == before { some(after) } else { none }
  }
}

pub proof fn plain_is_lawful(trial: Trial<Int, Leaf<Int>>) { claim passes(delta.plain, trial) }

pub proof fn text_is_lawful(trial: Trial<Text, Leaf<Text>>) { claim passes(delta.text, trial) }

pub proof fn convert_is_lawful(
  apart: pure fn(take Int) -> Int,
  rebuild: pure fn(take Int) -> Int,
  part: Part,
  trial: Trial<Int, Patch>,
) {
  require is_lawful(part), every n: Int { rebuild(apart(n)) == n and apart(rebuild(n)) == n }
  claim passes(job => delta.convert(job, apart, rebuild, part), trial)
}

pub proof fn convert_patch_is_lawful(
  unwrap: pure fn(take Patch) -> Patch,
  wrap: pure fn(take Patch) -> Patch,
  part: Part,
  trial: Trial<Int, Patch>,
  earlier: Patch?,
  later: Patch?,
) {
  // These only name the unwrapped patches, for the step below.
  require earlier == trial.earlier.map(unwrap), later == trial.later.map(unwrap)
  require is_lawful(part), every patch: Patch { unwrap(wrap(patch)) == patch }
  claim passes(job => delta.convert_patch(job, unwrap, wrap, part), trial)

  use_laws(part, earlier, later, trial.a, trial.b)
}

pub type Named = distinct Box<Patch>

pub proof fn recursive_is_lawful(part: Part, trial: Trial<Int, Named>) {
  require is_lawful(part)
  claim passes(job => delta.recursive(job, patch => patch.value, Named, part), trial)

  use_laws(part, trial.earlier?.value.value, trial.later?.value.value, trial.a, trial.b)
}

type Pair = (Int, Int)

pub proof fn record2_is_lawful(
  apart: pure fn(take Pair) -> Pair,
  rebuild: pure fn(take Int, take Int) -> Pair,
  part1: Part,
  part2: Part,
  trial: Trial<Pair, Record2<Patch, Patch>>,
  fields_a: Pair,
  fields_b: Pair,
) {
  // These only name the fields, for the steps below.
  require fields_a == apart(trial.a), fields_b == apart(trial.b)
  require is_lawful(part1), is_lawful(part2)
  require every pair: Pair { rebuild(apart(pair).0, apart(pair).1) == pair }
  require every a: Int {
    every b: Int { apart(rebuild(a, b)) == (a, b) }
  }

  claim passes(job => delta.record2(job, apart, rebuild, "a", part1, "b", part2), trial)

  use_laws(part1, trial.earlier?.0, trial.later?.0, fields_a.0, fields_b.0)
  use_laws(part2, trial.earlier?.1, trial.later?.1, fields_a.1, fields_b.1)
}

pub proof fn optional_is_lawful(part: Part, trial: Trial<Int?, Optional<Int, Patch>>) {
  require is_lawful(part)
  claim passes(job => delta.optional(job, part), trial)

  if trial.earlier is some(:changed(first)) and trial.a is some(a) {
    if trial.b is some(b) { prove undoes(part, some(first), a, b) }
    if trial.later is some(:changed(second)) { prove composes(part, some(first), some(second), a) }
    if trial.later is some(:replaced(some(middle), _)) {
      prove undoes(part, some(first), a, middle)
    }
  }
}

type Either = OneOf2<Int, Int>

pub proof fn variant2_is_lawful(
  apart: pure fn(take Either) -> Either,
  rebuild: pure fn(take Either) -> Either,
  part1: Part,
  part2: Part,
  trial: Trial<Either, Variant2<Either, Patch, Patch>>,
) {
  require is_lawful(part1), is_lawful(part2)
  require every value: Either {
    rebuild(apart(value)) == value and apart(rebuild(value)) == value
  }

  claim passes(job => delta.variant2(job, apart, rebuild, "a", part1, "b", part2), trial)

  if trial.earlier is some(:changed(:first(first))) and apart(trial.a) is :first(a) {
    if apart(trial.b) is :first(b) { prove undoes(part1, some(first), a, b) }
    if trial.later is some(:changed(:first(second))) {
      prove composes(part1, some(first), some(second), a)
    }

    if trial.later is some(:replaced(whole, _)) and apart(whole) is :first(middle) {
      prove undoes(part1, some(first), a, middle)
    }
  }

  if trial.earlier is some(:changed(:second(first))) and apart(trial.a) is :second(a) {
    if apart(trial.b) is :second(b) { prove undoes(part2, some(first), a, b) }
    if trial.later is some(:changed(:second(second))) {
      prove composes(part2, some(first), some(second), a)
    }

    if trial.later is some(:replaced(whole, _)) and apart(whole) is :second(middle) {
      prove undoes(part2, some(first), a, middle)
    }
  }
}
