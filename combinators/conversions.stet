// Differs that stand in for another, with a different type of value or of patch.

part of delta

// Diffs a T as the U that it converts to, such as a wrapper as its contents. `rebuild` has to undo
// `apart`, and `apart` has to undo `rebuild` for every U that a patch can make.
pub fn convert<T, U, P>(
  take job: Job<T, P>,
  apart: pure fn(take T) -> U,
  rebuild: pure fn(take U) -> T,
  differ: Differ<U, P>,
) -> Answer<T, P> {
  record1(job, apart, rebuild, "", differ)
}

// Gives a differ another type of patch, such as a record whose fields have your own names. `wrap`
// and `unwrap` must lose nothing.
pub fn convert_patch<T, P, Q>(
  take job: Job<T, P>,
  unwrap: pure fn(take P) -> Q,
  wrap: pure fn(take Q) -> P,
  differ: Differ<T, Q>,
) -> Answer<T, P> {
  answer(
    job,
    on_diff: (before, after, purpose) => wrap(try diff_part(differ, before, after, purpose)),
    on_same: (a, b) => are_same(differ, a, b),
    on_apply: (value, patch) => apply_change(differ, value, unwrap(patch)),
    on_invert: patch => wrap(invert_change(differ, unwrap(patch))),
    on_compose: (earlier, later) => wrap(compose_change(differ, unwrap(earlier), unwrap(later))),
    on_report: (patch, purpose) => report_change(differ, unwrap(patch), purpose),
    on_render: value => render(differ, value),
    on_expected_case: patch => expected_case(differ, unwrap(patch)),
  )
}

// Diffs a type that contains itself. Its patch does too, so that needs a name and a Box, as in
// `type TreePatch = distinct Box<Record2<Leaf<Text>, Optional<Tree, TreePatch>>>`. For that, pass
// `patch => patch.value` and `TreePatch`. Inside `differ`, name the function that you're writing.
pub fn recursive<T, P, Q>(
  take job: Job<T, P>,
  unwrap: pure fn(take P) -> Box<Q>,
  wrap: pure fn(take Box<Q>) -> P,
  differ: Differ<T, Q>,
) -> Answer<T, P> {
  convert_patch(job, patch => take unwrap(patch).value, inner => wrap(Box.of(inner)), differ)
}
