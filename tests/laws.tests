// Checks the package's laws for any differ, on all the combinations of a few values.

import delta { Differ, apply, changes, compose, diff, invert }

// Each patch is also tried on values that it wasn't made for, and composed with patches that don't
// follow it.
pub fn check_laws<T: Copy + Equal + Owned, P: Copy + Equal>(
  differ: Differ<T, P>,
  values: [T],
  moves_items: Bool = false,
) {
  var patches = List<P?>()
  for before in values {
    for after in values {
      patch = diff(differ, before, after)
      expect applied(differ, before, patch) == some(after)
      expect (patch is none) == (before == after)
      patches.push_unique(patch)
    }
  }

  for earlier in patches {
    check_patch(differ, earlier, values, moves_items)
    for later in patches {
      check_composition(differ, earlier, later, values, moves_items)
    }
  }
}

// On any value that it accepts, a patch can be undone, and reports changes only if it makes some.
// But a list's patch can't know that an item it moves is equal to those that it moves past, so with
// `moves_items`, it may report a change that leaves this value the same.
pub fn check_patch<T: Copy + Equal, P: Copy + Equal>(
  differ: Differ<T, P>,
  patch: P?,
  values: [T],
  moves_items: Bool = false,
) {
  inverse = invert(differ, patch)
  for value in values {
    patched = applied(differ, value, patch) else continue
    expect applied(differ, patched, inverse) == some(value)
    is_reported = not changes(differ, patch).is_empty()
    if patched != value { expect is_reported } else if not moves_items { expect not is_reported }
  }
}

// A composition accepts just the values that its two patches accept in turn, with the same result.
pub fn check_composition<T: Copy + Equal + Owned, P: Copy + Equal>(
  differ: Differ<T, P>,
  earlier: P?,
  later: P?,
  values: [T],
  moves_items: Bool = false,
) {
  both = compose(differ, earlier, later) catch _ {
    expect values.all(value => applied_in_turn(differ, value, earlier, later) is none)
    return
  }

  for value in values {
    expect applied(differ, value, both) == applied_in_turn(differ, value, earlier, later)
  }

  check_patch(differ, both, values, moves_items)
}

// Returns none if the patch is refused.
pub fn applied<T: Copy, P: Copy>(differ: Differ<T, P>, value: T, patch: P?) -> T? {
  some(apply(differ, value, patch) catch _ { return none })
}

fn applied_in_turn<T: Copy + Owned, P: Copy>(
  differ: Differ<T, P>,
  value: T,
  earlier: P?,
  later: P?,
) -> T? {
  applied(differ, try applied(differ, value, earlier), later)
}
