// Patches that either replace a whole value or change what's inside it. `choice` does the
// replacing for every combinator that has such a patch, and `optional` is the simplest of those.

part of delta

// The patch for an optional, a variant, a count or a list by id. It either replaces the whole
// value, and expects all of it, or changes what's inside. A diff replaces an optional or a variant
// whose case changes, a count to or from a negative number, and a list to or from one that repeats
// an id.
pub type Choice<T, P> = replaced(before: T, after: T) | changed(P)

pub type Optional<T, P> = Choice<T?, P>

// Diffs an optional. A report has it as added or removed, or else has the changes inside it.
pub fn optional<T, P>(
  take job: Job<T?, Optional<T, P>>,
  differ: Differ<T, P>,
) -> Answer<T?, Optional<T, P>> {
  choice(
    job,
    on_diff: (before, after, purpose) => match take (before, after) {
      (none, none) => none
      (some(a), some(b)) => some(:changed(try diff_part(differ, a, b, purpose)))
      (a, b) => some(:replaced(a, b))
    },
    on_same: (one, other) => match take (one, other) {
      (none, none) => true
      (some(a), some(b)) => are_same(differ, a, b)
      else => false
    },
    on_apply: (value, change) => {
      present = take value else fail Difference { expected: "a value", found: none }
      some(apply_change(differ, present, change) catch e { fail e.held() })
    },
    on_invert: change => invert_change(differ, change),
    on_compose: (earlier, later) => {
      compose_change(differ, earlier, later) catch e { fail e.held() }
    },
    on_report: (change, purpose) => all_held(report_change(differ, change, purpose)),
    on_render: value => render(differ, try take value),
  )
}

// Like `answer`, but deals with `:replaced`, so that the functions only see what `:changed` holds.
// `on_diff` has to return `:replaced` just when the values differ in a way that `:changed` can't
// express, and that's reported as one line. `on_render` returns none for the absence of a value.
fn choice<T, P>(
  take job: Job<T, Choice<T, P>>,
  on_diff: pure fn(take T, take T, Purpose) -> Choice<T, P>?,
  on_same: pure fn(take T, take T) -> Bool,
  on_apply: pure fn(take T, take P) -> T fails Difference,
  on_invert: pure fn(take P) -> P,
  on_compose: pure fn(take P, take P) -> P fails Difference,
  on_report: pure fn(take P, Purpose) -> List<Finding>,
  on_render: pure fn(take T) -> Rendering?,
  on_expected_case: pure fn(take P) -> Text = unknown_case,
) -> Answer<T, Choice<T, P>> {
  answer(
    job,
    on_diff,
    on_same,
    on_apply: (value, patch) => match take patch {
      :replaced(before, after) => {
        expect_whole(before, value, on_diff, on_report, on_render)
        after
      }
      :changed(change) => on_apply(value, change)
    },
    on_invert: patch => match take patch {
      :replaced(before, after) => :replaced(after, before)
      :changed(change) => :changed(on_invert(change))
    },
    on_compose: (earlier, later) => match take (earlier, later) {
      (:changed(first), :changed(second)) => :changed(on_compose(first, second))
      (:replaced(start, middle), :changed(second)) => :replaced(start, on_apply(middle, second))
      (:changed(first), :replaced(middle, end)) => {
        // The whole of the starting value is found by undoing the first change.
        start = on_apply(middle, on_invert(first)) catch e { fail e.swapped() }
        :replaced(start, end)
      }
      (:replaced(start, middle), :replaced(expected, end)) => {
        expect_whole(expected, middle, on_diff, on_report, on_render)
        :replaced(start, end)
      }
    },
    on_report: (patch, purpose) => match take patch {
      :replaced(before, after) => {
        take compare(before, after, :replacement, on_diff, on_report, on_render) else []
      }
      :changed(change) => on_report(change, purpose)
    },
    on_render: value => take on_render(value) else :written("none"),
    on_expected_case: patch => match take patch {
      :replaced(before, _) => on_render(before)?.as_text() else "none"
      :changed(change) => on_expected_case(change)
    },
  )
}

fn expect_whole<T, P>(
  take expected: T,
  take found: T,
  on_diff: pure fn(take T, take T, Purpose) -> Choice<T, P>?,
  on_report: pure fn(take P, Purpose) -> List<Finding>,
  on_render: pure fn(take T) -> Rendering?,
) fails Difference {
  findings = take compare(expected, found, :ordinary, on_diff, on_report, on_render) else return
  fail first_difference(findings)
}

// Lists the differences between two whole values, or returns none if they're the same. The two
// sides of a composed `:replaced` may differ only inside, or even be equal.
fn compare<T, P>(
  take before: T,
  take after: T,
  purpose: Purpose,
  on_diff: pure fn(take T, take T, Purpose) -> Choice<T, P>?,
  on_report: pure fn(take P, Purpose) -> List<Finding>,
  on_render: pure fn(take T) -> Rendering?,
) -> List<Finding>? {
  match take try on_diff(before, after, purpose) {
    :changed(change) => on_report(change, purpose)
    :replaced(a, b) => [:here(on_render(a)?.as_text(), on_render(b)?.as_text())]
  }
}
