// How one function does every operation: a differ is handed a job, and returns its answer.
//
// A job owns its values, so taking them apart and rebuilding them moves their parts and copies
// nothing, however deep they are.

part of delta

// What a differ is asked to do. All that a differ can do with one is pass it to a combinator.
pub type Job<T, P> { request: Request<T, P> }

// What a combinator returns, for the differ to return in turn.
pub type Answer<T, P> { reply: Reply<T, P> }

// What a diff or a report is for. A value that's replaced whole is reported by diffing its two
// sides, and then reporting that diff. Those two jobs are for a `:replacement`, which means that:
// - The diff breaks a tie between moves in a way that can be reversed, since the inverse is
//   reported by diffing the same sides the other way round.
// - The report gives a count's two numbers. The replacement expects the first of them exactly, so
//   it would be wrong to give an amount that any count could take.
internal type Purpose = ordinary | replacement

type Request<T, P> =
  | diff(before: T, after: T, Purpose)
  | same(T, T)
  | apply(T, P)
  | invert(P)
  | compose(earlier: P, later: P)
  | report(P, Purpose)
  | render(T)
  | expected_case(P)

type Reply<T, P> =
  | diffed(P?)
  | same(Bool)
  | value(T)
  | patch(P)
  | findings(List<Finding>)
  | rendering(Rendering)
  | case(Text)
  | refused(Difference)

// Answers a job with whichever function it calls for. Every combinator ends up here, so every
// request gets the kind of reply that goes with it.
fn answer<T, P>(
  take job: Job<T, P>,
  on_diff: pure fn(take T, take T, Purpose) -> P?,
  on_same: pure fn(take T, take T) -> Bool,
  on_apply: pure fn(take T, take P) -> T fails Difference,
  on_invert: pure fn(take P) -> P,
  on_compose: pure fn(take P, take P) -> P fails Difference,
  on_report: pure fn(take P, Purpose) -> List<Finding>,
  on_render: pure fn(take T) -> Rendering,
  on_expected_case: pure fn(take P) -> Text = unknown_case,
) -> Answer<T, P> {
  reply: Reply<T, P> = match take job.request {
    :diff(before, after, purpose) => :diffed(on_diff(before, after, purpose))
    :same(a, b) => :same(on_same(a, b))
    :apply(value, patch) => :value(on_apply(value, patch))
    :invert(patch) => :patch(on_invert(patch))
    :compose(earlier, later) => :patch(on_compose(earlier, later))
    :report(patch, purpose) => :findings(on_report(patch, purpose))
    :render(value) => :rendering(on_render(value))
    :expected_case(patch) => :case(on_expected_case(patch))
  } catch difference {
    :refused(difference)
  }

  Answer { reply }
}

fn unknown_case<P>(take _patch: P) -> Text { "another case" }

fn ask<T, P>(differ: Differ<T, P>, take request: Request<T, P>) -> Reply<T, P> {
  differ(Job { request }).reply
}

fn wrong_answer() -> never {
  panic("a differ has to return the answer to the job that it was given")
}

// The combinators call their parts' differs through the functions below. A `_change` function takes
// a P, and a `_part` function takes or makes a `P?`. A conflict fails as a Difference.

internal fn diff_part<T, P>(
  differ: Differ<T, P>,
  take before: T,
  take after: T,
  purpose: Purpose,
) -> P? {
  :diffed(patch) = take ask(differ, :diff(before, after, purpose)) else wrong_answer()
  patch
}

// Whether `diff` would return none. This stops at the first difference, and makes no patch.
internal fn are_same<T, P>(differ: Differ<T, P>, take a: T, take b: T) -> Bool {
  :same(is_same) = ask(differ, :same(a, b)) else wrong_answer()
  is_same
}

fn apply_change<T, P>(differ: Differ<T, P>, take value: T, take change: P) -> T fails Difference {
  match take ask(differ, :apply(value, change)) {
    :value(patched) => patched
    :refused(difference) => fail difference
    else => wrong_answer()
  }
}

fn apply_part<T, P>(differ: Differ<T, P>, take value: T, take patch: P?) -> T fails Difference {
  change = take patch else return value
  apply_change(differ, value, change)
}

fn invert_change<T, P>(differ: Differ<T, P>, take change: P) -> P {
  :patch(inverse) = take ask(differ, :invert(change)) else wrong_answer()
  inverse
}

fn compose_change<T, P>(differ: Differ<T, P>, take earlier: P, take later: P) -> P
    fails Difference {
  match take ask(differ, :compose(earlier, later)) {
    :patch(both) => both
    :refused(difference) => fail difference
    else => wrong_answer()
  }
}

fn compose_part<T, P>(differ: Differ<T, P>, take earlier: P?, take later: P?) -> P?
    fails Difference {
  first = take earlier else return later
  second = take later else return first
  compose_change(differ, first, second)
}

fn report_change<T, P>(differ: Differ<T, P>, take change: P, purpose: Purpose) -> List<Finding> {
  :findings(findings) = take ask(differ, :report(change, purpose)) else wrong_answer()
  findings
}

fn report_part<T, P>(differ: Differ<T, P>, take patch: P?, purpose: Purpose) -> List<Finding> {
  change = take patch else return []
  report_change(differ, change, purpose)
}

fn render<T, P>(differ: Differ<T, P>, take value: T) -> Rendering {
  :rendering(rendering) = take ask(differ, :render(value)) else wrong_answer()
  rendering
}

// Names the case that a patch expects, for a conflict. A variant has to ask this of a nameless
// group of its cases, since only the group knows their names.
fn expected_case<T, P>(differ: Differ<T, P>, take change: P) -> Text {
  :case(name) = take ask(differ, :expected_case(change)) else wrong_answer()
  name
}
