// What a patch changes, on its way out of the differs.
//
// It's a tree, in which the changes under a step share it. Paths are only spelled out at the end,
// since in a deep value they add up to the square of its size, and a conflict needs just one.

part of delta

// A report words `:counted` as an amount, and a conflict as its two numbers. A count that a report
// has to give exactly is a `:here`, like any other value that's replaced.
//
// `:resized` holds the findings of a positional list whose size changes. A conflict gives the two
// sizes instead, since the list's positions don't mean the same on both sides.
//
// That and `:under` keep their first finding apart from the rest, so that neither can be empty.
type Finding =
  | here(before: Text?, after: Text?)
  | counted(before: Natural, after: Natural)
  | placed(Placement, before: Text?, after: Text?)
  | moved(id: Text, from: Int, to: Int)
  | resized(before: Int, after: Int, first: Finding, rest: List<Finding>)
  | under(Step, first: Finding, rest: List<Finding>)

fn all_under(take step: Step, take findings: List<Finding>) -> List<Finding> {
  if findings.is_empty() or step.is_nameless() { return findings }
  var rest = take findings
  first = rest.remove(0)
  [:under(step, first, rest)]
}

fn with_sizes(before: Int, after: Int, take findings: List<Finding>) -> List<Finding> {
  claim identical(result, findings)
    or result is [:resized(_, _, first, rest)] and identical([first] + rest, findings)

  if findings.is_empty() or before == after { return findings }
  var rest = take findings
  first = rest.remove(0)
  [:resized(before, after, first, rest)]
}

// Does for a report what `Difference.held` does for a conflict.
fn all_held(take findings: List<Finding>) -> List<Finding> {
  claim result.size == findings.size

  var held = List<Finding>()
  for finding in take findings {
    held.push(match take finding {
      :here(before, after) => :here(take before else "none", take after else "none")
      deeper => deeper
    })
  }

  held
}

spec fn weight(finding: Finding) -> Int {
  claim result > 0

  match finding {
    :resized(_, _, first, rest) | :under(_, first, rest) => {
      1 + weight(first) + rest.sum(each => weight(each))
    }
    else => 1
  }
}

spec fn waiting_weight(waiting: [(Size, Finding)]) -> Int { waiting.sum(each => weight(each.1)) }

fn as_lines(take findings: List<Finding>) -> List<Line> {
  claim result.is_empty() == findings.is_empty()
  claim never panics
  claim terminates

  // Each finding waits with the size of its path, and the next one is last.
  var waiting = List<(Size, Finding)>(), path = List<Step>(), listed = List<Line>()
  wait_in_order(edit waiting, 0, findings)
  while take waiting.pop() is some((depth, finding)) {
    invariant (waiting.is_empty() and listed.is_empty()) == (old findings).is_empty()
    decreases waiting_weight(waiting)

    path.truncate(depth)
    match take finding {
      :here(before, after) => listed.push(Line { change: Change { path, before, after } })
      :counted(before, after) => {
        listed.push(Line { change: Change { path, before: "n", after: n_plus(after - before) } })
      }
      :placed(placement, before, after) => {
        listed.push(Line { change: Change { path, before, after }, placement })
      }
      :moved(_, from, to) => {
        change = Change { path, before: "at {from}", after: "moved to {to}" }
        listed.push(Line { change, placement: Placement.moved(from, to) })
      }
      :resized(_, _, first, rest) => {
        wait_in_order(edit waiting, depth, rest)
        waiting.push((depth, first))
      }
      :under(step, first, rest) => {
        path.push(step)
        wait_in_order(edit waiting, path.size, rest)
        waiting.push((path.size, first))
      }
    }
  }

  listed
}

fn n_plus(amount: Int) -> Text {
  if amount < 0 { "n - {-amount}" } else { "n + {amount}" }
}

fn wait_in_order(edit waiting: List<(Size, Finding)>, depth: Size, take findings: List<Finding>) {
  claim waiting.size == (old waiting).size + findings.size
  claim waiting_weight(waiting) == waiting_weight(old waiting) + findings.sum(each => weight(each))

  var left = take findings
  while take left.pop() is some(finding) { waiting.push((depth, finding)) }
}

// Makes a conflict from the findings of a diff, from the value that was expected to the one that
// was found.
fn first_difference(take findings: List<Finding>) -> Difference {
  claim terminates

  if findings.is_empty() {
    panic("a differ's functions disagree about whether two values differ")
  }

  var all = take findings, steps = List<Step>()
  leading = all.remove(0)
  var finding = first_mismatch(leading, all)
  loop {
    decreases weight(finding)

    sides: (Text?, Text?) = match take finding {
      :here(before, after) | :placed(_, before, after) => (before, after)
      :counted(before, after) => ("{before}", "{after}")
      :moved(id, from, to) => (id_at(id, from), id_at(id, to))
      :resized(before, after, _, _) => (size_text(before), size_text(after))
      :under(step, first, rest) => {
        steps.push(step)
        finding = first_mismatch(first, rest)
        continue
      }
    }

    return Difference { steps_outward: steps.reversed(), expected: sides.0, found: sides.1 }
  }
}

// An item can count as moved just because others have passed it. It's one of those that's out of
// place, or else one that has come or gone.
fn first_mismatch(take first: Finding, take rest: List<Finding>) -> Finding {
  claim weight(result) <= weight(first) + rest.sum(each => weight(each))

  if first.is_in_place() and rest.find_where(other => not other.is_in_place()) is some(at) {
    var others = take rest
    return others.swap_remove(at)
  }

  first
}

fn Finding.is_in_place(self) -> Bool {
  self is :moved(_, from, to) | :under(_, :moved(_, from, to), []) and from == to
}
