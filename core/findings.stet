// What a patch changes, on its way out of the differs.
//
// It's a tree, in which the changes under a step share it. Paths are only spelled out at the end,
// since in a deep value they add up to the square of its size, and a conflict needs just one.

part of delta

// A conflict words `:counted` as its two numbers. A report words it as an amount, unless it's under
// a step that `is_exact`.
//
// `:resized` holds the first finding of a positional list whose size changes. A conflict gives the
// two sizes instead, since the list's positions don't mean the same on both sides.
type Finding =
  | here(before: Text?, after: Text?)
  | counted(before: Natural, after: Natural)
  | placed(Placement, before: Text?, after: Text?)
  | moved(id: Text, from: Int, to: Int)
  | resized(before: Int, after: Int, first: Finding, is_exact: Bool)
  | under(Step, first: Finding, rest: List<Finding>, is_exact: Bool)

fn all_under(take step: Step, take findings: List<Finding>) -> List<Finding> {
  if findings.is_empty() or step.is_nameless() { return findings }
  var rest = take findings
  first = rest.remove(0)
  [:under(step, first, rest, false)]
}

fn with_sizes(before: Int, after: Int, take findings: List<Finding>) -> List<Finding> {
  claim result.size == findings.size

  if findings.is_empty() or before == after { return findings }
  var all = take findings
  first = all.remove(0)
  all.insert(0, :resized(before, after, first, false))
  all
}

// Does for a report what `Difference.held` does for a conflict.
fn all_held(take findings: List<Finding>) -> List<Finding> {
  claim result.size == findings.size

  var held = List<Finding>()
  for finding in take findings {
    held.push(match take finding {
      :here(before, after) => :here(take before else "none", take after else "none")
      deeper => deeper
    })
  }

  held
}

// For the differences between two whole values. A patch that carries those expects their counts
// exactly, so it's reported by their numbers, and not as an amount that any count could take.
fn all_exact(take findings: List<Finding>) -> List<Finding> {
  claim result.size == findings.size

  var exact = List<Finding>()
  for finding in take findings {
    exact.push(match take finding {
      :counted(before, after) => :here("{before}", "{after}")
      :resized(before, after, first, _) => :resized(before, after, first, true)
      :under(step, first, rest, _) => :under(step, first, rest, true)
      other => other
    })
  }

  exact
}

spec fn weight(finding: Finding) -> Int {
  claim result > 0

  match finding {
    :resized(_, _, first, _) => 1 + weight(first)
    :under(_, first, rest, _) => 1 + weight(first) + rest.sum(each => weight(each))
    else => 1
  }
}

// The size of a finding's path, and whether any step of that is exact.
data Context { depth: Size = 0, is_exact: Bool = false }

spec fn waiting_weight(waiting: [(Context, Finding)]) -> Int { waiting.sum(each => weight(each.1)) }

fn as_lines(take findings: List<Finding>) -> List<Line> {
  claim result.is_empty() == findings.is_empty()
  claim never panics
  claim terminates

  // The next finding is last.
  var waiting = List<(Context, Finding)>(), path = List<Step>(), listed = List<Line>()
  wait_in_order(edit waiting, Context {}, findings)
  while take waiting.pop() is some((context, finding)) {
    invariant (waiting.is_empty() and listed.is_empty()) == (old findings).is_empty()
    decreases waiting_weight(waiting)

    path.truncate(context.depth)
    match take finding {
      :here(before, after) => listed.push(Line { change: Change { path, before, after } })
      :counted(before, after) => {
        change = if context.is_exact {
          Change { path, before: "{before}", after: "{after}" }
        } else {
          Change { path, before: "n", after: n_plus(after - before) }
        }

        listed.push(Line { change })
      }
      :placed(placement, before, after) => {
        listed.push(Line { change: Change { path, before, after }, placement })
      }
      :moved(_, from, to) => {
        change = Change { path, before: "at {from}", after: "moved to {to}" }
        listed.push(Line { change, placement: Placement.moved(from, to) })
      }
      :resized(_, _, first, is_exact) => {
        waiting.push((Context { ..context, is_exact: context.is_exact or is_exact }, first))
      }
      :under(step, first, rest, is_exact) => {
        path.push(step)
        inside = Context { depth: path.size, is_exact: context.is_exact or is_exact }
        wait_in_order(edit waiting, inside, rest)
        waiting.push((inside, first))
      }
    }
  }

  listed
}

fn n_plus(amount: Int) -> Text {
  if amount < 0 { "n - {-amount}" } else { "n + {amount}" }
}

fn wait_in_order(
  edit waiting: List<(Context, Finding)>,
  context: Context,
  take findings: List<Finding>,
) {
  claim waiting.size == (old waiting).size + findings.size
  claim waiting_weight(waiting) == waiting_weight(old waiting) + findings.sum(each => weight(each))

  var left = take findings
  while take left.pop() is some(finding) { waiting.push((context, finding)) }
}

fn first_difference(take findings: List<Finding>) -> Difference {
  claim terminates

  if findings.is_empty() {
    panic("a differ's functions disagree about whether two values differ")
  }

  var all = take findings, steps = List<Step>()
  leading = all.remove(0)
  var finding = first_mismatch(leading, all)
  loop {
    decreases weight(finding)

    match take finding {
      :here(before, after) | :placed(_, before, after) => {
        return Difference { steps_outward: steps.reversed(), before, after }
      }
      :counted(before, after) => {
        return Difference { steps_outward: steps.reversed(), before: "{before}", after: "{after}" }
      }
      :moved(id, from, to) => {
        return Difference {
          steps_outward: steps.reversed(),
          before: id_at(id, from),
          after: id_at(id, to),
        }
      }
      :resized(before, after, _, _) => {
        return Difference { ..size_conflict(before, after), steps_outward: steps.reversed() }
      }
      :under(step, first, rest, _) => {
        steps.push(step)
        finding = first_mismatch(first, rest)
      }
    }
  }
}

// An item can count as moved just because others have passed it. It's one of those that's out of
// place, or else one that has come or gone.
fn first_mismatch(take first: Finding, take rest: List<Finding>) -> Finding {
  claim weight(result) <= weight(first) + rest.sum(each => weight(each))

  if first.is_in_place() and rest.find_where(other => not other.is_in_place()) is some(at) {
    var others = take rest
    return others.swap_remove(at)
  }

  first
}

fn Finding.is_in_place(self) -> Bool {
  self is :moved(_, from, to) | :under(_, :moved(_, from, to), [], _) and from == to
}
