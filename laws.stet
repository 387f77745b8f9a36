// The package's laws, as words for claims. proved.stet shows which differs keep them.
//
// Each law is stated with `same`, which is the user's equality. It may be looser than `==`, as one
// that ignores case is. No law mentions a format, so they hold however little that shows.

import ./delta { Differ, apply, are_same, compose, diff, invert }

pub type Same<T> = pure fn(T, T) -> Bool

// Returns none if the patch is refused.
pub fn applied<T: Copy + Owned, P>(differ: Differ<T, P>, take value: T, take patch: P?) -> T? {
  some(apply(differ, value, patch) catch _ { return none })
}

// Returns none if the patches don't compose.
pub fn composed<T, P: Owned>(differ: Differ<T, P>, take earlier: P?, take later: P?) -> P?? {
  some(compose(differ, earlier, later) catch _ { return none })
}

// Both are refusals, or both are the same value.
pub spec fn end_alike<T: Copy + Owned>(same: Same<T>, one: T?, other: T?) -> Bool {
  if one is some(a) { other is some(b) and same(a, b) } else { other is none }
}

// Only values that are the same have no patch, and the patch between two turns one into the other.
pub spec fn reaches<T: Copy + Owned, P: Copy + Owned>(
  differ: Differ<T, P>,
  same: Same<T>,
  a: T,
  b: T,
) -> Bool {
  if diff(differ, a, b) returns patch {
    (patch is none) == same(a, b)
      and if applied(differ, a, patch) returns patched { end_alike(same, patched, some(b)) }
  }
}

// The quick comparison that lists use never takes two values that differ to be the same.
pub spec fn compares<T: Copy + Owned, P: Copy + Owned>(
  differ: Differ<T, P>,
  same: Same<T>,
  a: T,
  b: T,
) -> Bool {
  if are_same(differ, a, b) returns true { same(a, b) }
}

// A patch treats values that are the same alike.
pub spec fn is_fair<T: Copy + Owned, P: Copy + Owned>(
  differ: Differ<T, P>,
  same: Same<T>,
  patch: P?,
  a: T,
  b: T,
) -> Bool {
  if same(a, b)
      and applied(differ, a, patch) returns one
      and applied(differ, b, patch) returns other {
    end_alike(same, one, other)
  }
}

// A patch turns a into b just if its inverse turns b into a.
pub spec fn undoes<T: Copy + Owned, P: Copy + Owned>(
  differ: Differ<T, P>,
  same: Same<T>,
  patch: P?,
  a: T,
  b: T,
) -> Bool {
  if invert(differ, patch) returns inverse
      and applied(differ, a, patch) returns forward
      and applied(differ, b, inverse) returns back {
    end_alike(same, forward, some(b)) == end_alike(same, back, some(a))
  }
}

// Composing two patches and applying the result ends just as applying them in turn does, whether
// that's with a value or a refusal.
pub spec fn composes<T: Copy + Owned, P: Copy + Owned>(
  differ: Differ<T, P>,
  same: Same<T>,
  earlier: P?,
  later: P?,
  start: T,
) -> Bool {
  if composed(differ, earlier, later) returns both
      and applied(differ, start, earlier) returns middle {
    match middle {
      none => if both is some(patch) and applied(differ, start, patch) returns end { end is none }
      some(value) => if applied(differ, value, later) returns in_turn {
        match both {
          none => in_turn is none
          some(patch) => if applied(differ, start, patch) returns end {
            end_alike(same, end, in_turn)
          }
        }
      }
    }
  }
}

// Any two values and any two patches.
pub data Trial<T, P> { a: T, b: T, earlier: P?, later: P? }

pub spec fn passes<T: Copy + Owned, P: Copy + Owned>(
  differ: Differ<T, P>,
  same: Same<T>,
  trial: Trial<T, P>,
) -> Bool {
  reaches(differ, same, trial.a, trial.b)
    and compares(differ, same, trial.a, trial.b)
    and is_fair(differ, same, trial.earlier, trial.a, trial.b)
    and undoes(differ, same, trial.earlier, trial.a, trial.b)
    and composes(differ, same, trial.earlier, trial.later, trial.a)
}

// A proof's types have to be fixed, so its parts diff these. A patch has room for two values.
pub data Value { id: Int }
pub data Patch { one: Value, other: Value }
pub type Part = Differ<Value, Patch>

// A part's equality is given by a function that picks one value to stand for all that are the same
// as it, as making text lower case does. Every equivalence can be given so, and nothing else can.
pub type Kind = pure fn(Value) -> Value

// What a proof assumes of a part.
pub spec fn is_lawful<T: Copy + Owned, P: Copy + Owned>(
  part: Differ<T, P>,
  kind: pure fn(T) -> T,
) -> Bool {
  opaque
  every trial: Trial<T, P> { passes(part, (a, b) => identical(kind(a), kind(b)), trial) }
}

// Tells the prover which values and patches to try a part's laws on.
pub proof fn use_laws<T: Copy + Owned, P: Copy + Owned>(
  part: Differ<T, P>,
  kind: pure fn(T) -> T,
  earlier: P?,
  later: P?,
  a: T,
  b: T,
) {
  require is_lawful(part, kind)
  claim passes(part, (x, y) => identical(kind(x), kind(y)), Trial { a, b, earlier, later })
}

pub proof fn use_equality<P: Copy + Owned>(part: Differ<Value, P>, kind: Kind) {
  require is_lawful(part, kind)
  claim every a: Value {
    every b: Value {
      if diff(part, a, b) returns patch { (patch is none) == (kind(a) == kind(b)) }
    }
  } by {
    use_laws(part, kind, none, none, a, b)
  }
}

// Each of the part's operations ends with an answer or a conflict. Lists and maps need this too.
pub spec fn answers(part: Part) -> Bool {
  opaque
  every trial: Trial<Value, Patch> { answers_on(part, trial) }
}

pub spec fn answers_on<T: Copy + Owned, P: Copy + Owned>(
  differ: Differ<T, P>,
  trial: Trial<T, P>,
) -> Bool {
  diff(differ, trial.a, trial.b) returns _
    and applied(differ, trial.a, trial.earlier) returns _
    and invert(differ, trial.earlier) returns _
    and composed(differ, trial.earlier, trial.later) returns _
}

// Two lists are the same if their items are, position by position.
pub spec fn same_items(kind: Kind, a: [Value], b: [Value]) -> Bool {
  a.size == b.size and every i in 0..a.size { kind(a[i]) == kind(b[i]) }
}

// Two maps are the same if they hold the same at every key, where a missing key holds none.
pub spec fn same_entries(
  kind: pure fn(Value?) -> Value?,
  a: Map<Int, Value>,
  b: Map<Int, Value>,
) -> Bool {
  every key: Int { kind(a.get(key)) == kind(b.get(key)) }
}

// If two values have a patch, its report isn't empty, whatever that's for.
pub spec fn reports<T: Copy + Owned, P: Copy + Owned>(differ: Differ<T, P>, a: T, b: T) -> Bool {
  every purpose: delta.Purpose { reports_for(differ, a, b, purpose) }
}

internal spec fn reports_for<T: Copy + Owned, P: Copy + Owned>(
  differ: Differ<T, P>,
  a: T,
  b: T,
  purpose: delta.Purpose,
) -> Bool {
  if diff(differ, a, b) returns some(patch)
      and delta.has_findings(differ, patch, purpose) returns has_any {
    has_any
  }
}

pub spec fn reports_all<T: Copy + Owned, P: Copy + Owned>(part: Differ<T, P>) -> Bool {
  every a: T {
    every b: T { reports(part, a, b) }
  }
}
