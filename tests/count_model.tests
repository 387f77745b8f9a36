// Checks `count` against a slow model, which takes a patch's steps one at a time, and against the
// laws.

import delta { Answer, Count, Entries, Items, Job, Optional }
import delta { compose, count, diff, invert, report }
import ./helpers { refusal }
import ./laws { applied, check_laws }
import ./stocks { Part, bolts, shelf }

const largest = Int.max_value()

type Nearby = Int where 0 <= it <= 5

// Whatever can go wrong with a count does so close to one of these.
type Number = small(Nearby) | near_half(Nearby) | near_largest(Nearby) | negative | smallest

fn Number.value(self) -> Int {
  match self {
    :small(n) => n
    :near_half(n) => largest / 2 - 2 + n
    :near_largest(n) => largest - n
    :negative => -1
    :smallest => Int.min_value()
  }
}

// What the diff of `before` and `after` makes of `found`.
fn stepped(found: Int, before: Int, after: Int) -> Int? {
  if before == after { return found }
  if before < 0 or after < 0 {
    return if found == before { after } else { none }
  }

  end = i128(found) + i128(after) - i128(before)
  if found < 0 or end < 0 { none } else { Int.of(end) }
}

fn in_turn(start: Int, steps: [(Int, Int)]) -> Int? {
  var found = start
  for (before, after) in steps { found = try stepped(found, before, after) }
  found
}

// Composes each half by itself, so that composed patches are composed too.
fn composition(steps: [(Int, Int)]) -> Count? fails delta.Conflict {
  if steps.is_empty() { return none }
  if steps is [(before, after)] { return diff(count, before, after) }

  // allow(may-not-terminate): each half is shorter.
  compose(count, composition(steps[..steps.size / 2]), composition(steps[steps.size / 2..]))
}

test "a composed patch does what the model's steps do in turn" (drawn: List<(Number, Number)>) {
  steps = drawn.first_items(4).map(pair => (pair.0.value(), pair.1.value()))
  var starts: List<Int> = [Int.min_value(), -1]
  for n in 0..=12 { starts.extend([n, largest / 2 - 6 + n, largest - n]) }

  patch = composition(steps) catch _ {
    expect starts.all(start => in_turn(start, steps) is none)
    return
  }

  for start in starts {
    expect applied(count, start, patch) == in_turn(start, steps)
    end = in_turn(start, steps) else continue
    expect applied(count, end, invert(count, patch)) == some(start)
  }
}

test "a report gives the net amount, and a conflict the nearest count that would do" (
  drawn: List<(Nearby, Nearby)>,
) {
  steps: List<(Int, Int)> = drawn.first_items(8).map(pair => (Int(pair.0), Int(pair.1)))
  patch = composition(steps)
  net = steps.sum(step => step.1 - step.0)
  expect report(count, patch)
    == if net == 0 { "" } else { "~ n -> n {if net < 0 { "-" } else { "+" }} {net.abs()}" }
  if patch is none { return }

  var least = 0, greatest = largest
  while in_turn(least, steps) is none { least += 1 }
  while in_turn(greatest, steps) is none { greatest -= 1 }
  expect refusal(count, least - 1, patch) == "expected at least {least}, but found {least - 1}"
  if greatest < largest {
    expect refusal(count, largest, patch) == "expected at most {greatest}, but found {largest}"
  }
}

test "counts keep the laws" {
  check_laws(count, [Int.min_value(), -1, 0, 1, 3, largest - 1, largest], has_counts: true)
}

test "counts keep the laws inside an optional, a map and both kinds of list" {
  check_laws<Int?, Optional<Int, Count>>(
    job => delta.optional(job, count),
    [none, some(-1), some(0), some(2), some(4), some(largest)],
    has_counts: true,
  )

  check_laws<Map<Text, Int>, Entries<Text, Int, Count>>(
    job => delta.text_map(job, count),
    [Map(), Map.of_pairs([("a", 0)]), Map.of_pairs([("a", 2)]), Map.of_pairs([("a", 4), ("b", 1)])],
    has_counts: true,
  )

  check_laws<List<Int>, Items<Int, Count>>(
    job => delta.list(job, count),
    [[], [0], [2], [-1], [2, 4], [4, 2]],
    has_positional_lists: true,
    has_counts: true,
  )

  nuts = Part { name: "nut", stock: 1 }
  check_laws(
    shelf,
    [[], [bolts(0)], [bolts(2)], [bolts(4), nuts], [nuts, bolts(2)], [bolts(2), bolts(4)]],
    has_counts: true,
  )
}
