// Leaves, which are compared and replaced whole.

part of delta

// The patch for a leaf.
pub data Leaf<T> { before: T, after: T }

// Diffs values that have no parts of interest. `equal` has to be an equivalence, so every value
// must equal itself. `format` is only for reports and conflicts, so it may abbreviate or hide.
pub fn leaf<T>(
  take job: Job<T, Leaf<T>>,
  equal: pure fn(T, T) -> Bool,
  format: pure fn(T) -> Text,
) -> Answer<T, Leaf<T>> {
  answer(
    job,
    on_diff: (before, after, _) => if equal(before, after) { none } else { Leaf { before, after } },
    on_same: (a, b) => equal(a, b),
    on_apply: (value, patch) => {
      if not equal(patch.before, value) {
        fail Difference { expected: format(patch.before), found: format(value) }
      }

      patch.after
    },
    on_invert: patch => Leaf { before: patch.after, after: patch.before },
    on_compose: (earlier, later) => {
      if not equal(later.before, earlier.after) {
        fail Difference { expected: format(later.before), found: format(earlier.after) }
      }

      // This is kept even if the two are equal, so that it still refuses any other value.
      Leaf { before: earlier.before, after: later.after }
    },
    on_report: (patch, _) => {
      if equal(patch.before, patch.after) { return [] }
      [:here(format(patch.before), format(patch.after))]
    },
    on_render: value => :written(format(value)),
    on_expected_case: patch => format(patch.before),
  )
}

// A leaf that's compared with `==` and printed as usual, such as an Int, a Bool or a simple
// variant. Asking for Key keeps floats out, since a NaN isn't `==` to itself.
pub fn plain<T: Key + Shown>(take job: Job<T, Leaf<T>>) -> Answer<T, Leaf<T>> {
  leaf(job, (a, b) => a == b, value => "{value}")
}

// A leaf for text, which is printed by `quoted`.
pub fn text(take job: Job<Text, Leaf<Text>>) -> Answer<Text, Leaf<Text>> {
  leaf(job, (a, b) => a == b, value => quoted(value))
}

// A leaf for floats. Any NaN equals any other, and 0 differs from -0.
pub fn float(take job: Job<F64, Leaf<F64>>) -> Answer<F64, Leaf<F64>> {
  leaf(job, (a, b) => a.bits() == b.bits() or (a.is_nan() and b.is_nan()), float_text)
}

// Interpolation drops the sign of -0, which would report a change as "0 -> 0".
fn float_text(value: F64) -> Text {
  if value.bits() == (-0.0).bits() { "-0" } else { "{value}" }
}

// Quotes and escapes text as JSON does, so that a report shows where it starts and ends.
pub fn quoted(value: Str) -> Text { json.quote(value) }
