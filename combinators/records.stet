// Records, which are patched a field at a time. A patch expects nothing of a field that it leaves
// alone.

part of delta

// The patch for a record holds the patch for each field, or none if that field is left alone.
pub type Record2<P1, P2> = (P1?, P2?)

// Diffs a record of one field. Its patch is that field's.
pub fn record1<T, A, P>(
  take job: Job<T, P>,
  apart: pure fn(take T) -> A,
  rebuild: pure fn(take A) -> T,
  name: Str,
  differ: Differ<A, P>,
) -> Answer<T, P> {
  answer(
    job,
    on_diff: (before, after, purpose) => diff_part(differ, apart(before), apart(after), purpose),
    on_same: (a, b) => are_same(differ, apart(a), apart(b)),
    on_apply: (value, patch) => {
      rebuild(apply_change(differ, apart(value), patch) catch e { fail e.under(:field(name)) })
    },
    on_invert: patch => invert_change(differ, patch),
    on_compose: (earlier, later) => {
      compose_change(differ, earlier, later) catch e { fail e.under(:field(name)) }
    },
    on_report: (patch, purpose) => all_under(:field(name), report_change(differ, patch, purpose)),
    on_render: value => {
      field = render(differ, apart(value))
      if name.is_empty() { field } else { :fields(field.as_fields(name)) }
    },
    on_expected_case: patch => expected_case(differ, patch),
  )
}

// Diffs a record of two fields. `apart` returns the fields, and `rebuild` undoes that. Then come
// each field's name and differ, in the same order.
pub fn record2<T, A, B, P1, P2>(
  take job: Job<T, Record2<P1, P2>>,
  apart: pure fn(take T) -> (A, B),
  rebuild: pure fn(take A, take B) -> T,
  name1: Str,
  differ1: Differ<A, P1>,
  name2: Str,
  differ2: Differ<B, P2>,
) -> Answer<T, Record2<P1, P2>> {
  answer(
    job,
    on_diff: (before, after, purpose) => {
      (old1, old2) = apart(before)
      (new1, new2) = apart(after)
      patch = (diff_part(differ1, old1, new1, purpose), diff_part(differ2, old2, new2, purpose))
      if patch is (none, none) { none } else { patch }
    },
    on_same: (a, b) => {
      (a1, a2) = apart(a)
      (b1, b2) = apart(b)
      are_same(differ1, a1, b1) and are_same(differ2, a2, b2)
    },
    on_apply: (value, patch) => {
      (old1, old2) = apart(value)
      new1 = apply_part(differ1, old1, patch.0) catch e { fail e.under(:field(name1)) }
      new2 = apply_part(differ2, old2, patch.1) catch e { fail e.under(:field(name2)) }
      rebuild(new1, new2)
    },
    on_invert: patch => (invert(differ1, patch.0), invert(differ2, patch.1)),
    on_compose: (earlier, later) => {
      both1 = compose_part(differ1, earlier.0, later.0) catch e { fail e.under(:field(name1)) }
      both2 = compose_part(differ2, earlier.1, later.1) catch e { fail e.under(:field(name2)) }
      (both1, both2)
    },
    on_report: (patch, purpose) => {
      all_under(:field(name1), report_part(differ1, patch.0, purpose))
        + all_under(:field(name2), report_part(differ2, patch.1, purpose))
    },
    on_render: value => {
      (a, b) = apart(value)
      :fields(render(differ1, a).as_fields(name1) + render(differ2, b).as_fields(name2))
    },
  )
}
