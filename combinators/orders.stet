// The order of a list's ids, none of which is repeated.

part of delta

// The patch for an order is a positional list's patch, whose items are ids. An id that moves is
// removed and inserted. One that stays, and that the patch expects, is changed to itself.
pub type IdOrder<K> = Items<K, Leaf<K>>

fn diff_order<K: Key + Copy + Owned>(before: [K], after: [K]) -> IdOrder<K>? {
  claim (result is none) == (before == after)
  claim if result is some(order) { names_neighbors(order) }

  if before == after { return none }
  only_neighbors(steps_around(staying(before, after), before, after))
}

// Leaves the ids at these old and new positions where they are, and exchanges all the others.
fn steps_around<K: Copy + Owned>(stays: [(Int, Int)], before: [K], after: [K]) -> IdOrder<K> {
  claim every step in result { step is not :keep(_) }

  var steps = IdOrder<K>(), from = 0, to = 0
  for (old_at, new_at) in stays {
    push_exchange(edit steps, before[from..old_at], after[to..new_at])
    steps.push(:change(Leaf { before: before[old_at], after: after[new_at] }))
    from = old_at + 1
    to = new_at + 1
  }

  push_exchange(edit steps, before[from..], after[to..])
  steps
}

fn push_exchange<K: Copy + Owned>(edit steps: IdOrder<K>, leaving: [K], arriving: [K]) {
  for id in leaving { steps.push(:remove(id)) }
  for id in arriving { steps.push(:insert(id)) }
}

// Only counts the ids that stay, unless they're beside one that leaves or arrives.
fn only_neighbors<K: Copy>(steps: [ItemEdit<K, Leaf<K>>]) -> IdOrder<K> {
  // No id leaves or arrives beside one that the patch doesn't name.
  proved require every step in steps { step is not :keep(_) }
  claim names_neighbors(result)

  var order = IdOrder<K>()
  for at, step in steps {
    is_needed = step.shifts()
      or (at > 0 and steps[at - 1].shifts())
      or (at + 1 < steps.size and steps[at + 1].shifts())
    push_edit(edit order, if is_needed { step } else { :keep(1) })
  }

  order
}

spec fn names_neighbors<K>(order: [ItemEdit<K, Leaf<K>>]) -> Bool {
  every i in 1..order.size {
    not (order[i - 1] is :keep(_) and order[i] is :insert(_) | :remove(_))
      and not (order[i] is :keep(_) and order[i - 1] is :insert(_) | :remove(_))
  }
}

fn ItemEdit.shifts(self) -> Bool { self is :insert(_) | :remove(_) }

// Returns the old and new positions of as many ids as can stay. On a tie, the earliest stay.
fn staying<K: Key + Copy>(before: [K], after: [K]) -> List<(Int, Int)> {
  var new_positions = Map<K, Int>(), shared = List<(Int, Int)>()
  for at, id in after { new_positions[id] = at }
  for at, id in before {
    if new_positions.get(id) is some(new_at) { shared.push((at, new_at)) }
  }

  longest_rise(shared.map(pair => pair.1)).map(at => shared[at])
}

// Whether the new order of the ids that two lists share sorts before the old one. Unless nothing
// tells those orders apart, that's true of just one of a change and its undoing.
fn is_backward<K: Key + Copy + Owned>(
  before: [K],
  after: [K],
  comes_before: pure fn(K, K) -> Bool,
  format_id: pure fn(K) -> Text,
) -> Bool {
  if before == after { return false }

  news = also_in(after, before)
  for at, was in also_in(before, after) {
    now = news[at]
    if now == was { continue }
    if comes_before(now, was) != comes_before(was, now) { return comes_before(now, was) }
    if format_id(now) != format_id(was) { return format_id(now) < format_id(was) }
  }

  false
}

fn also_in<K: Key + Copy + Owned>(ids: [K], others: [K]) -> List<K> {
  known = Set.of(others)
  ids.filter(id => known.has(id))
}

// Returns the indexes of the longest subsequence that rises, or of the earliest if several tie.
fn longest_rise(values: [Int]) -> List<Int> {
  // `lengths[i]` is the size of the longest rise that starts at i, and `starts[n]` is the highest
  // value so far that starts a rise of n + 1.
  var lengths = List.filled(values.size, 0), starts = List<Int>()
  for at, value in reverse values {
    following = starts.partition_point(start => start > value)
    if following == starts.size { starts.push(value) } else { starts[following] = value }
    lengths[at] = following + 1
  }

  var rise = List<Int>()
  for at, value in values {
    if lengths[at] == starts.size - rise.size
        and (rise.is_empty() or values[rise[rise.size - 1]] < value) {
      rise.push(at)
    }
  }

  rise
}

fn apply_order<K: Key + Copy + Owned>(
  ids: Differ<K, Leaf<K>>,
  take before: List<K>,
  take order: IdOrder<K>?,
  format_id: pure fn(K) -> Text,
) -> List<K> fails Difference {
  steps = take order else return before
  expect_positions(steps, before, format_id)
  apply_items(ids, before, steps)
}

fn expect_positions<K: Key + Copy + Owned>(
  order: [ItemEdit<K, Leaf<K>>],
  found: [K],
  format_id: pure fn(K) -> Text,
) fails Difference {
  expect_size(order, found.size)

  var at = 0
  for step in order {
    if id_before(step) is some(id) and id != found[at] {
      // If it's swapped, then `found` is a whole list that a later patch expects.
      name = format_id(id)
      fail id_conflict(name, id_at(name, at), id_at(format_id(found[at]), at))
        .swapping_to(found.find(id).map(other => id_at(name, other)), id_at(name, at))
    }

    at += step.size_before()
  }
}

// It's settled first, or the inverse could break a tie the other way, and report other ids as
// moved.
fn invert_order<K: Key + Copy + Owned>(
  ids: Differ<K, Leaf<K>>,
  take order: IdOrder<K>?,
) -> IdOrder<K>? {
  invert_items(ids, settled(try order))
}

fn compose_orders<K>(
  ids: Differ<K, Leaf<K>>,
  take earlier: IdOrder<K>?,
  take later: IdOrder<K>?,
) -> IdOrder<K>? fails Difference {
  first = take earlier else return later
  second = take later else return first
  compose_items(ids, first, second) catch e { fail e.under_expected_id() }
}

// Makes a conflict at a position into one about the id that should be there.
fn Difference.under_expected_id(take self) -> Difference {
  if @steps_outward is [:index(at)] and @expected is some(expected) and @found is some(found) {
    return id_conflict(expected, id_at(expected, at), id_at(found, at))
  }

  self
}

// The id that an edit expects, and the one that it leaves.
fn id_before<K: Copy + Owned>(step: ItemEdit<K, Leaf<K>>) -> K? {
  match step {
    :remove(id) => some(id)
    :change(change) => some(change.before)
    :insert(_) | :keep(_) => none
  }
}

fn id_after<K: Copy + Owned>(step: ItemEdit<K, Leaf<K>>) -> K? {
  match step {
    :insert(id) => some(id)
    :change(change) => some(change.after)
    :remove(_) | :keep(_) => none
  }
}

// Where the ids that a patch names are, before it and after it.
data Positions<K: Key> { before: Map<K, Int> = Map(), after: Map<K, Int> = Map() }

fn positions_in<K: Key + Copy + Owned>(order: [ItemEdit<K, Leaf<K>>]) -> Positions<K> {
  var positions = Positions<K> {}, from = 0, to = 0
  for step in order {
    if id_before(step) is some(id) { positions.before[id] = from }
    if id_after(step) is some(id) { positions.after[id] = to }
    advance(edit from, step.size_before())
    advance(edit to, step.size_after())
  }

  positions
}

// The net change to each id that comes, goes or moves.
fn placements_in<K: Key + Copy + Owned>(order: [ItemEdit<K, Leaf<K>>]) -> Map<K, Placement> {
  positions = positions_in(order)
  var placements = Map<K, Placement>()
  for id, at in positions.after { placements[id] = :added(at) }
  for id, from in positions.before {
    placements[id] = if positions.after.get(id) is some(to) {
      :moved(from, to)
    } else {
      :removed(from)
    }
  }

  for id in settled(order).filter_map(unmoved_id) { placements.swap_remove(id) }
  placements
}

fn unmoved_id<K: Key + Copy + Owned>(step: ItemEdit<K, Leaf<K>>) -> K? {
  if step is :change(id) and id.before == id.after { some(id.before) } else { none }
}

// A patch that does the same, and says of as many ids as it can that they stay. A composed one may
// not, as when it moves an id and then moves it back.
fn settled<K: Key + Copy + Owned>(order: [ItemEdit<K, Leaf<K>>]) -> IdOrder<K> {
  // Items that are only counted stay, so no other stays if it passes one of them.
  var steps = IdOrder<K>()
  for stretch in order.chunks_by(step => step is :keep(count) and count > 0) {
    steps.append(settled_stretch(stretch))
  }

  steps
}

// On a tie the patch's own choice stands. So it does if an id is repeated, which no list accepts.
fn settled_stretch<K: Key + Copy + Owned>(stretch: [ItemEdit<K, Leaf<K>>]) -> IdOrder<K> {
  before = stretch.filter_map(id_before)
  after = stretch.filter_map(id_after)
  most = staying(before, after)
  can_improve = most.size > stretch.filter_map(unmoved_id).size
    and first_repeat(before) is none
    and first_repeat(after) is none
  if can_improve { steps_around(most, before, after) } else { copy stretch }
}
