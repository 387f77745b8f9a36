// Helpers for the tests of any differ.

import delta { Differ, apply, compose, invert, report_lines }

// The conflict that a patch meets on a value, as it's printed.
pub fn refusal<T: Copy, P: Copy>(differ: Differ<T, P>, value: T, patch: P?) -> Text {
  _ = apply(differ, value, patch) catch conflict { return "{conflict}" }
  "accepted"
}

// The conflict between two patches, as it's printed.
pub fn refusal_to_compose<T, P: Copy>(differ: Differ<T, P>, earlier: P?, later: P?) -> Text {
  _ = compose(differ, earlier, later) catch conflict { return "{conflict}" }
  "composed"
}

// The path of each item that's reported as moved, with its old position and its new one.
pub fn moves<T, P: Copy>(differ: Differ<T, P>, patch: P?) -> List<(Text, Int, Int)> {
  report_lines(differ, patch).filter_map(line => {
    some(:moved(from, to)) = line.placement else return none
    some((delta.path_text(line.change.path), from, to))
  })
}

// A patch's inverse reports the same items as moved, with their positions swapped.
pub fn check_undone_moves<T, P: Copy>(differ: Differ<T, P>, patch: P?) {
  inverse = invert(differ, patch)
  expect moves(differ, inverse) == moves(differ, patch).map(((id, from, to)) => (id, to, from))
  expect moves(differ, invert(differ, inverse)) == moves(differ, patch)
}

// Every list of up to `size` of these ids, none of them twice.
pub fn arrangements(ids: List<Int>, size: Int) -> List<List<Int>> {
  var all: List<List<Int>> = [[]]
  if size == 0 { return all }
  for id in ids {
    all += arrangements(ids.filter(other => other != id), size - 1).map(rest => [id] + rest)
  }

  all
}
