// Typed diffs and patches for your own types.
//
// A differ is an ordinary function that passes its job to a combinator, along with the differs of
// its parts. That one function is all that the operations here need to know about a type.
//
// A differ whose patch type is P makes patches of type `P?`, where none changes nothing.

pub module

import json

part core/jobs, core/findings, core/renderings, core/reports
part combinators/leaves, combinators/records, combinators/wide_records, combinators/conversions
part combinators/choices, combinators/counts, combinators/variants, combinators/wide_variants
part combinators/maps, combinators/lists, combinators/orders, combinators/lists_by_id
part combinators/id_composing
part proofs/parts, proofs/moves, proofs/scripts
part proofs/list_apply, proofs/list_compose, proofs/list_diff, proofs/list_laws
part proofs/map_loops, proofs/map_laws, proofs/ids
part proofs/loop_reports, proofs/panics

// Diffs and patches values of type T. Its patches have the type P.
pub type Differ<T, P> = pure fn(take Job<T, P>) -> Answer<T, P>

// Returns a patch that turns `before` into `after`, or none if they're the same.
pub fn diff<T, P>(differ: Differ<T, P>, take before: T, take after: T) -> P? {
  diff_part(differ, before, after, :ordinary)
}

// Returns the patched value. If any part of the patch finds content that it doesn't expect, the
// call fails, and the caller's value is as it was.
pub fn apply<T: Copy, P>(differ: Differ<T, P>, take value: T, take patch: P?) -> T fails Conflict {
  apply_part(differ, value, patch) catch difference { fail difference.as_conflict() }
}

// Returns the patch that undoes this one.
pub fn invert<T, P>(differ: Differ<T, P>, take patch: P?) -> P? {
  invert_change(differ, try take patch)
}

// Returns one patch that has the effect of `earlier` and then `later`, and expects all that they
// do. It fails if `later` expects something other than what `earlier` leaves.
pub fn compose<T, P>(differ: Differ<T, P>, take earlier: P?, take later: P?) -> P? fails Conflict {
  compose_part(differ, earlier, later) catch difference { fail difference.as_conflict() }
}

// Lists what a patch changes, for a caller that lays out its own report.
pub fn changes<T, P>(differ: Differ<T, P>, take patch: P?) -> List<Change> {
  var listed = List<Change>()
  for line in take report_lines(differ, patch) { listed.push(line.change) }
  listed
}

// Like `changes`, but also says which items of a list that's followed by id come, go or move, and
// where.
pub fn report_lines<T, P>(differ: Differ<T, P>, take patch: P?) -> List<Line> {
  as_lines(report_part(differ, patch, :ordinary))
}

// Describes a patch, with a line for each change. It's empty if nothing changes.
pub fn report<T, P>(differ: Differ<T, P>, take patch: P?) -> Text {
  report_lines(differ, patch).map(line => "{line}").join("\n")
}

// Writes a value as a report would.
pub fn show<T, P>(differ: Differ<T, P>, take value: T) -> Text {
  one_line(render(differ, value).as_text())
}
