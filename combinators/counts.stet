// Counts, which go up and down by an amount, so that patches made from the same count can all
// apply.

part of delta

// Each negative number is a case of its own, so a change to or from one is `:replaced`.
pub type Count = Choice<Int, Adjustment>

pub type Natural = Int where 0 <= it

// An amount to add or take, given by an example of a count that it changes. Any other count moves
// just as far. `lowest` and `highest` are where the example gets to on the way, so that a composed
// patch refuses what one of its steps would.
//
// A diff's example is the two counts themselves, which a conflict about a whole value has to name.
pub data Adjustment { before: Natural, after: Natural, lowest: Natural, highest: Natural }
  where lowest <= min(before, after) and max(before, after) <= highest

// Diffs a count. Its patch adds the difference to whatever count it finds, and is refused if that's
// negative, or would go below zero or past the largest Int.
pub fn count(take job: Job<Int, Count>) -> Answer<Int, Count> {
  choice(
    job,
    on_diff: (before, after, _) => diff_counts(before, after),
    on_same: (a, b) => a == b,
    on_apply: (found, change) => change.applied_to(found),
    on_invert: change => change.inverse(),
    on_compose: (earlier, later) => earlier.followed_by(later),
    on_report: (change, purpose) => change.findings(purpose),
    on_render: value => some(:written("{value}")),
    on_expected_case: change => at_least(change.least()),
  )
}

fn diff_counts(take before: Int, take after: Int) -> Count? {
  if before == after { return none }
  if before < 0 or after < 0 { return some(:replaced(before, after)) }
  some(:changed(Adjustment {
    before,
    after,
    lowest: min(before, after),
    highest: max(before, after),
  }))
}

// The least and the greatest count that it accepts.
fn Adjustment.least(self) -> Natural { @before - @lowest }
fn Adjustment.greatest(self) -> Natural { Int.max_value() - (@highest - @before) }

fn Adjustment.inverse(self) -> Adjustment { Adjustment { ..self, before: @after, after: @before } }

fn Adjustment.applied_to(self, found: Int) -> Int fails Difference {
  if found < @least() {
    fail Difference { expected: at_least(@least()), found: "{found}" }
  }

  if found > @greatest() {
    fail Difference { expected: at_most(@greatest()), found: "{found}" }
  }

  found + (@after - @before)
}

fn Adjustment.followed_by(self, later: Adjustment) -> Adjustment fails Difference {
  // The counts that a patch can leave are those that its inverse accepts.
  undo = @inverse()
  if undo.greatest() < later.least() {
    fail Difference { expected: at_least(later.least()), found: at_most(undo.greatest()) }
  }

  if undo.least() > later.greatest() {
    fail Difference { expected: at_most(later.greatest()), found: at_least(undo.least()) }
  }

  // The new example is the least count that gets through both, so it touches zero on the way.
  between = max(undo.least(), later.least())
  headroom = Int.max_value() - min(undo.greatest(), later.greatest())
  Adjustment {
    before: undo.applied_to(between),
    after: later.applied_to(between),
    lowest: 0,
    highest: between + headroom,
  }
}

fn Adjustment.findings(self, purpose: Purpose) -> List<Finding> {
  if @before == @after { return [] }
  match purpose {
    :ordinary => [:counted(@before, @after)]
    :replacement => [:here("{@before}", "{@after}")]
  }
}

fn at_least(limit: Int) -> Text { "at least {limit}" }
fn at_most(limit: Int) -> Text { "at most {limit}" }
