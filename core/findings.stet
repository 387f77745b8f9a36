// What a patch changes, on its way out of the differs.
//
// It's a tree, in which the changes under a step share it. Paths are only spelled out at the end,
// since in a deep value they add up to the square of its size, and a conflict needs just one.

part of delta

// A report words `:counted` as an amount, and a conflict as its two numbers.
type Finding =
  | here(before: Text?, after: Text?)
  | counted(before: Natural, after: Natural)
  | placed(Placement, before: Text?, after: Text?)
  | under(Step, first: Finding, rest: List<Finding>)

fn all_under(take step: Step, take findings: List<Finding>) -> List<Finding> {
  if findings.is_empty() or step.is_nameless() { return findings }
  var rest = take findings
  first = rest.remove(0)
  [:under(step, first, rest)]
}

// Does for a report what `Difference.held` does for a conflict.
fn all_held(take findings: List<Finding>) -> List<Finding> {
  claim result.size == findings.size

  var held = List<Finding>()
  for finding in take findings {
    held.push(match take finding {
      :here(before, after) => :here(take before else "none", take after else "none")
      deeper => deeper
    })
  }

  held
}

// For the differences between two whole values. A patch that carries those expects their counts
// exactly, so it's reported by their numbers, and not as an amount that any count could take.
fn all_exact(take findings: List<Finding>) -> List<Finding> {
  claim result.size == findings.size

  var exact = take findings
  for edit finding in exact { make_exact(edit finding) }
  exact
}

fn make_exact(edit finding: Finding) {
  claim terminates

  // allow(deep-input): the differs that made the finding recursed at least as deep.
  match edit finding {
    :here(_, _) | :placed(_, _, _) => {}
    :counted(before, after) => finding = :here("{before}", "{after}")
    :under(_, first, rest) => {
      make_exact(edit first)
      for edit other in rest { make_exact(edit other) }
    }
  }
}

spec fn weight(finding: Finding) -> Int {
  claim result > 0

  :under(_, first, rest) = finding else return 1
  1 + weight(first) + rest.sum(each => weight(each))
}

spec fn waiting_weight(waiting: [(Size, Finding)]) -> Int { waiting.sum(each => weight(each.1)) }

fn as_lines(take findings: List<Finding>) -> List<Line> {
  claim result.is_empty() == findings.is_empty()
  claim never panics
  claim terminates

  // Each finding waits with the size of its path, and the next one is last.
  var waiting = List<(Size, Finding)>(), path = List<Step>(), listed = List<Line>()
  wait_in_order(edit waiting, 0, findings)
  while take waiting.pop() is some((depth, finding)) {
    invariant (waiting.is_empty() and listed.is_empty()) == (old findings).is_empty()
    decreases waiting_weight(waiting)

    path.truncate(depth)
    match take finding {
      :here(before, after) => listed.push(Line { change: Change { path, before, after } })
      :counted(before, after) => {
        listed.push(Line { change: Change { path, before: "n", after: n_plus(after - before) } })
      }
      :placed(placement, before, after) => {
        listed.push(Line { change: Change { path, before, after }, placement })
      }
      :under(step, first, rest) => {
        path.push(step)
        wait_in_order(edit waiting, path.size, rest)
        waiting.push((path.size, first))
      }
    }
  }

  listed
}

fn n_plus(amount: Int) -> Text {
  if amount < 0 { "n - {-amount}" } else { "n + {amount}" }
}

fn wait_in_order(edit waiting: List<(Size, Finding)>, depth: Size, take findings: List<Finding>) {
  claim waiting.size == (old waiting).size + findings.size
  claim waiting_weight(waiting) == waiting_weight(old waiting) + findings.sum(each => weight(each))

  var left = take findings
  while take left.pop() is some(finding) { waiting.push((depth, finding)) }
}

fn first_difference(take findings: List<Finding>) -> Difference {
  claim terminates

  if findings.is_empty() {
    panic("a differ's functions disagree about whether two values differ")
  }

  var all = take findings, steps = List<Step>()
  var finding = all.swap_remove(0)
  loop {
    decreases weight(finding)

    match take finding {
      :here(before, after) | :placed(_, before, after) => {
        return Difference { steps_outward: steps.reversed(), before, after }
      }
      :counted(before, after) => {
        return Difference { steps_outward: steps.reversed(), before: "{before}", after: "{after}" }
      }
      :under(step, first, _) => {
        steps.push(step)
        finding = first
      }
    }
  }
}
