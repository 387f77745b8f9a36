// Checks the package's laws for any differ, on all the combinations of a few values.
//
// If a differ's equality is looser than `==`, pass a `normalize` that gives the values which it
// takes to be the same one spelling. That mustn't call the differ.

import delta { Differ, apply, changes, compose, diff, invert }

// Each patch is also tried on values that it wasn't made for, and composed with patches that don't
// follow it. A diff has to refuse the value that it made, unless it `has_counts` to count twice.
pub fn check_laws<T: Copy + Equal + Owned, P: Copy + Equal>(
  differ: Differ<T, P>,
  values: [T],
  has_positional_lists: Bool = false,
  normalize: pure fn(T) -> T = as_it_is,
  has_counts: Bool = false,
) {
  var patches = List<P?>()
  for before in values {
    for after in values {
      patch = diff(differ, before, after)
      expect applied(differ, before, patch).map(normalize) == some(normalize(after))
      expect (patch is none) == (normalize(before) == normalize(after))
      expect has_counts or patch is none or applied(differ, after, patch) is none
      check_alignment(differ, before, after, is_same: patch is none)
      patches.push_unique(patch)
    }
  }

  for earlier in patches {
    check_patch(differ, earlier, values, has_positional_lists, normalize)
    for later in patches {
      check_composition(differ, earlier, later, values, has_positional_lists, normalize)
    }
  }
}

// A list that grows keeps its last item in place just if that's the same as the new last one.
fn check_alignment<T: Copy + Owned, P: Copy>(differ: Differ<T, P>, a: T, b: T, is_same: Bool) {
  edits = diff<List<T>, delta.Items<T, P>>(job => delta.list(job, differ), [a], [a, b])
  expect edits is some([_, last]) and (last is :keep(1)) == is_same
}

// A patch treats values that are the same alike. On any value that it accepts, it can be undone,
// and reports changes only if it makes some. But a positional list's patch can't know that an item
// which it shifts is equal to those that it passes. So if the differ `has_positional_lists`, it may
// report a change that leaves this value the same.
pub fn check_patch<T: Copy + Equal + Owned, P: Copy + Equal>(
  differ: Differ<T, P>,
  patch: P?,
  values: [T],
  has_positional_lists: Bool = false,
  normalize: pure fn(T) -> T = as_it_is,
) {
  inverse = invert(differ, patch)
  is_reported = not changes(differ, patch).is_empty()
  for value in values {
    normal = normalize(value)
    outcome = applied(differ, value, patch)
    if normal != value {
      expect outcome.map(normalize) == applied(differ, normal, patch).map(normalize)
    }

    patched = outcome else continue
    expect applied(differ, patched, inverse).map(normalize) == some(normal)
    if normalize(patched) != normal {
      expect is_reported
    } else if not has_positional_lists {
      expect not is_reported
    }
  }
}

// A composition accepts just the values that its two patches accept in turn, with the same result.
pub fn check_composition<T: Copy + Equal + Owned, P: Copy + Equal>(
  differ: Differ<T, P>,
  earlier: P?,
  later: P?,
  values: [T],
  has_positional_lists: Bool = false,
  normalize: pure fn(T) -> T = as_it_is,
) {
  both = compose(differ, earlier, later) catch _ {
    expect values.all(value => applied_in_turn(differ, value, earlier, later) is none)
    return
  }

  for value in values {
    in_turn = applied_in_turn(differ, value, earlier, later)
    expect applied(differ, value, both).map(normalize) == in_turn.map(normalize)
  }

  check_patch(differ, both, values, has_positional_lists, normalize)
}

pub fn as_it_is<T: Copy + Owned>(value: T) -> T { value }

// Returns none if the patch is refused.
pub fn applied<T: Copy, P: Copy>(differ: Differ<T, P>, value: T, patch: P?) -> T? {
  some(apply(differ, value, patch) catch _ { return none })
}

fn applied_in_turn<T: Copy + Owned, P: Copy>(
  differ: Differ<T, P>,
  value: T,
  earlier: P?,
  later: P?,
) -> T? {
  applied(differ, try applied(differ, value, earlier), later)
}
