// Variants, which are replaced whole if their case changes, and otherwise patched inside it.

part of delta

// Which case a variant is in, with what that case holds. A patch says which case it changes in the
// same way.
pub type OneOf2<A, B> = first(A) | second(B)

pub type Variant2<T, P1, P2> = Choice<T, OneOf2<P1, P2>>

// Diffs a variant of two cases. `apart` says which case a value is in, and `rebuild` undoes that.
// Then come each case's name and the differ for what it holds, in the same order. If both are
// closures, write the type of `rebuild`'s parameter, since nothing else says what the cases hold.
pub fn variant2<T, A, B, P1, P2>(
  take job: Job<T, Variant2<T, P1, P2>>,
  apart: pure fn(take T) -> OneOf2<A, B>,
  rebuild: pure fn(take OneOf2<A, B>) -> T,
  name1: Str,
  differ1: Differ<A, P1>,
  name2: Str,
  differ2: Differ<B, P2>,
) -> Answer<T, Variant2<T, P1, P2>> {
  choice(
    job,
    on_diff: (before, after, purpose) => match take (apart(before), apart(after)) {
      (:first(a), :first(b)) => some(:changed(:first(try diff_part(differ1, a, b, purpose))))
      (:second(a), :second(b)) => some(:changed(:second(try diff_part(differ2, a, b, purpose))))
      (a, b) => some(:replaced(rebuild(a), rebuild(b)))
    },
    on_same: (one, other) => match take (apart(one), apart(other)) {
      (:first(a), :first(b)) => are_same(differ1, a, b)
      (:second(a), :second(b)) => are_same(differ2, a, b)
      else => false
    },
    on_apply: (value, change) => match take (apart(value), change) {
      (:first(held), :first(patch)) => {
        rebuild(:first(apply_change(differ1, held, patch) catch e { fail e.under(:case(name1)) }))
      }
      (:second(held), :second(patch)) => {
        rebuild(:second(apply_change(differ2, held, patch) catch e { fail e.under(:case(name2)) }))
      }
      (found, patch) => fail Difference {
        expected: case_expected_by(patch, name1, differ1, name2, differ2),
        found: render_case(found, name1, differ1, name2, differ2).as_text(),
      }
    },
    on_invert: change => invert_case(change, differ1, differ2),
    on_compose: (earlier, later) => match take (earlier, later) {
      (:first(a), :first(b)) => {
        :first(compose_change(differ1, a, b) catch e { fail e.under(:case(name1)) })
      }
      (:second(a), :second(b)) => {
        :second(compose_change(differ2, a, b) catch e { fail e.under(:case(name2)) })
      }
      (a, b) => fail Difference {
        expected: case_expected_by(b, name1, differ1, name2, differ2),
        found: case_expected_by(invert_case(a, differ1, differ2), name1, differ1, name2, differ2),
      }
    },
    on_report: (change, purpose) => match take change {
      :first(patch) => all_under(:case(name1), report_change(differ1, patch, purpose))
      :second(patch) => all_under(:case(name2), report_change(differ2, patch, purpose))
    },
    on_render: value => some(render_case(apart(value), name1, differ1, name2, differ2)),
    on_expected_case: change => case_expected_by(change, name1, differ1, name2, differ2),
  )
}

fn invert_case<A, B, P1, P2>(
  take change: OneOf2<P1, P2>,
  differ1: Differ<A, P1>,
  differ2: Differ<B, P2>,
) -> OneOf2<P1, P2> {
  match take change {
    :first(patch) => :first(invert_change(differ1, patch))
    :second(patch) => :second(invert_change(differ2, patch))
  }
}

fn case_expected_by<A, B, P1, P2>(
  take change: OneOf2<P1, P2>,
  name1: Str,
  differ1: Differ<A, P1>,
  name2: Str,
  differ2: Differ<B, P2>,
) -> Text {
  match take change {
    :first(patch) => if name1.is_empty() { expected_case(differ1, patch) } else { name1 }
    :second(patch) => if name2.is_empty() { expected_case(differ2, patch) } else { name2 }
  }
}

fn render_case<A, B, P1, P2>(
  take value: OneOf2<A, B>,
  name1: Str,
  differ1: Differ<A, P1>,
  name2: Str,
  differ2: Differ<B, P2>,
) -> Rendering {
  match take value {
    :first(held) => render(differ1, held).as_case(name1)
    :second(held) => render(differ2, held).as_case(name2)
  }
}

// The patch type of `empty`. A diff never makes one.
pub data Empty {}

// The differ for a case that holds nothing, or a record with no fields.
pub fn empty(take job: Job<(), Empty>) -> Answer<(), Empty> {
  answer(
    job,
    on_diff: (_, _, _) => none,
    on_same: (_, _) => true,
    on_apply: (_, _) => (),
    on_invert: patch => patch,
    on_compose: (earlier, _) => earlier,
    on_report: (_, _) => [],
    on_render: _ => :fields([]),
  )
}
