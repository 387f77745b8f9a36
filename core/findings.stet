// What a patch changes, on its way out of the differs.
//
// It's a tree, in which the changes under a step share it. Paths are only spelled out at the end,
// since in a deep value they add up to the square of its size, and a conflict needs just one.

part of delta

// A conflict words `:counted` as its two numbers. A report words it as an amount, unless it's under
// a step that `is_exact`.
type Finding =
  | here(before: Text?, after: Text?)
  | counted(before: Natural, after: Natural)
  | placed(Placement, before: Text?, after: Text?)
  | under(Step, first: Finding, rest: List<Finding>, is_exact: Bool)

fn all_under(take step: Step, take findings: List<Finding>) -> List<Finding> {
  if findings.is_empty() or step.is_nameless() { return findings }
  var rest = take findings
  first = rest.remove(0)
  [:under(step, first, rest, false)]
}

// Does for a report what `Difference.held` does for a conflict.
fn all_held(take findings: List<Finding>) -> List<Finding> {
  claim result.size == findings.size

  var held = List<Finding>()
  for finding in take findings {
    held.push(match take finding {
      :here(before, after) => :here(take before else "none", take after else "none")
      deeper => deeper
    })
  }

  held
}

// For the differences between two whole values. A patch that carries those expects their counts
// exactly, so it's reported by their numbers, and not as an amount that any count could take.
fn all_exact(take findings: List<Finding>) -> List<Finding> {
  claim result.size == findings.size

  var exact = List<Finding>()
  for finding in take findings {
    exact.push(match take finding {
      :counted(before, after) => :here("{before}", "{after}")
      :under(step, first, rest, _) => :under(step, first, rest, true)
      other => other
    })
  }

  exact
}

spec fn weight(finding: Finding) -> Int {
  claim result > 0

  :under(_, first, rest, _) = finding else return 1
  1 + weight(first) + rest.sum(each => weight(each))
}

// The size of a finding's path, and whether any step of that is exact.
data Context { depth: Size = 0, is_exact: Bool = false }

spec fn waiting_weight(waiting: [(Context, Finding)]) -> Int { waiting.sum(each => weight(each.1)) }

fn as_lines(take findings: List<Finding>) -> List<Line> {
  claim result.is_empty() == findings.is_empty()
  claim never panics
  claim terminates

  // The next finding is last.
  var waiting = List<(Context, Finding)>(), path = List<Step>(), listed = List<Line>()
  wait_in_order(edit waiting, Context {}, findings)
  while take waiting.pop() is some((context, finding)) {
    invariant (waiting.is_empty() and listed.is_empty()) == (old findings).is_empty()
    decreases waiting_weight(waiting)

    path.truncate(context.depth)
    match take finding {
      :here(before, after) => listed.push(Line { change: Change { path, before, after } })
      :counted(before, after) => {
        change = if context.is_exact {
          Change { path, before: "{before}", after: "{after}" }
        } else {
          Change { path, before: "n", after: n_plus(after - before) }
        }

        listed.push(Line { change })
      }
      :placed(placement, before, after) => {
        listed.push(Line { change: Change { path, before, after }, placement })
      }
      :under(step, first, rest, is_exact) => {
        path.push(step)
        inside = Context { depth: path.size, is_exact: context.is_exact or is_exact }
        wait_in_order(edit waiting, inside, rest)
        waiting.push((inside, first))
      }
    }
  }

  listed
}

fn n_plus(amount: Int) -> Text {
  if amount < 0 { "n - {-amount}" } else { "n + {amount}" }
}

fn wait_in_order(
  edit waiting: List<(Context, Finding)>,
  context: Context,
  take findings: List<Finding>,
) {
  claim waiting.size == (old waiting).size + findings.size
  claim waiting_weight(waiting) == waiting_weight(old waiting) + findings.sum(each => weight(each))

  var left = take findings
  while take left.pop() is some(finding) { waiting.push((context, finding)) }
}

fn first_difference(take findings: List<Finding>) -> Difference {
  claim terminates

  if findings.is_empty() {
    panic("a differ's functions disagree about whether two values differ")
  }

  var all = take findings, steps = List<Step>()
  var finding = all.swap_remove(0)
  loop {
    decreases weight(finding)

    match take finding {
      :here(before, after) | :placed(_, before, after) => {
        return Difference { steps_outward: steps.reversed(), before, after }
      }
      :counted(before, after) => {
        return Difference { steps_outward: steps.reversed(), before: "{before}", after: "{after}" }
      }
      :under(step, first, _, _) => {
        steps.push(step)
        finding = first
      }
    }
  }
}
