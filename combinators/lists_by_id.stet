// Lists whose items are followed by their ids.
//
// Unless an id is repeated, such a list is an order of ids and a map from each id to its item. A
// patch has a half for each, so an edit knows nothing of positions, and a move nothing of content.
// orders.stet has the half for the order, and id_composing.stet composes whole patches.

part of delta

// A list that repeats an id is `:replaced` whole.
pub type ItemsById<K, T, P> = Choice<List<T>, IdEdits<K, T, P>>

// `order` is none in a patch that only edits.
pub data IdEdits<K: Key, T, P> { order: IdOrder<K>?, items: Map<K, IdChange<T, P>> }

// What happens to the item with one id. Only a composed patch has `:replaced`, for an item that it
// removes and adds again, or `:absent`, for one that it adds and removes again.
pub type IdChange<T, P> =
  | changed(P)
  | added(T)
  | removed(T)
  | replaced(before: T, after: T)
  | absent

// Diffs a list by its items' ids, and finds the fewest moves. Items that are the same must have the
// same id. Ids are told apart by `==`, and `comes_before` only affects reports.
//
// If a field can change while an id that's worked out from it stays the same, `differ` has to diff
// all of that id's fields as one leaf, and not with `count`.
pub fn list_by_id<K: Key + Copy + Owned, T: Copy, P>(
  take job: Job<List<T>, ItemsById<K, T, P>>,
  id_of: pure fn(T) -> K,
  comes_before: pure fn(K, K) -> Bool,
  format_id: pure fn(K) -> Text,
  differ: Differ<T, P>,
) -> Answer<List<T>, ItemsById<K, T, P>> {
  in_halves(
    job,
    id_of,
    comes_before,
    format_id,
    differ,
    ids: id => leaf(id, (a, b) => a == b, format_id),
    entry: slot => id_entry(slot, differ),
  )
}

type IdEntry<T, P> = Differ<T?, IdChange<T, P>>

// An id holds an optional item. But JSON couldn't save an Optional if the items were optional too.
fn id_entry<T, P>(
  take job: Job<T?, IdChange<T, P>>,
  differ: Differ<T, P>,
) -> Answer<T?, IdChange<T, P>> {
  convert_patch(job, as_optional, as_id_change, slot => optional(slot, differ))
}

fn as_optional<T, P>(take change: IdChange<T, P>) -> Optional<T, P> {
  match take change {
    :changed(inside) => :changed(inside)
    :added(item) => :replaced(none, some(item))
    :removed(item) => :replaced(some(item), none)
    :replaced(before, after) => :replaced(some(before), some(after))
    :absent => :replaced(none, none)
  }
}

fn as_id_change<T, P>(take change: Optional<T, P>) -> IdChange<T, P> {
  match take change {
    :changed(inside) => :changed(inside)
    :replaced(none, some(item)) => :added(item)
    :replaced(some(item), none) => :removed(item)
    :replaced(some(before), some(after)) => :replaced(before, after)
    :replaced(none, none) => :absent
  }
}

// The rest of `list_by_id`. Several of its jobs need `ids` and `entry`, which are the differs of
// the two halves. Those are closures, so the only way to give them names is to pass them to a
// function.
fn in_halves<K: Key + Copy + Owned, T: Copy, P>(
  take job: Job<List<T>, ItemsById<K, T, P>>,
  id_of: pure fn(T) -> K,
  comes_before: pure fn(K, K) -> Bool,
  format_id: pure fn(K) -> Text,
  differ: Differ<T, P>,
  ids: Differ<K, Leaf<K>>,
  entry: IdEntry<T, P>,
) -> Answer<List<T>, ItemsById<K, T, P>> {
  choice(
    job,
    on_diff: (before, after, purpose) => {
      old_ids = before.map(id_of)
      new_ids = after.map(id_of)
      if first_repeat(old_ids) is not none or first_repeat(new_ids) is not none {
        if are_same_items(differ, before, after) { return none }
        return some(:replaced(before, after))
      }

      order = if purpose == :replacement
          and is_backward(old_ids, new_ids, comes_before, format_id) {
        invert_order(ids, diff_order(new_ids, old_ids))
      } else {
        diff_order(old_ids, new_ids)
      }

      items = diff_entries(under_ids(before, id_of), under_ids(after, id_of), entry, purpose)
      if order is none and items.is_empty() {
        none
      } else {
        some(:changed(IdEdits { order, items }))
      }
    },
    on_same: (a, b) => are_same_items(differ, a, b),
    on_apply: (items, edits) => {
      apply_by_id(items, edits.order, edits.items, id_of, comes_before, format_id, ids, entry)
    },
    on_invert: edits => IdEdits {
      order: invert_order(ids, edits.order),
      items: invert_entries(edits.items, entry),
    },
    on_compose: (earlier, later) => compose_by_id(earlier, later, format_id, ids, entry),
    on_report: (edits, purpose) => report_by_id(edits, comes_before, format_id, entry, purpose),
    on_render: items => some(render_items(differ, items)),
  )
}

fn apply_by_id<K: Key + Copy + Owned, T, C>(
  take items: List<T>,
  take order: IdOrder<K>?,
  take patch: Map<K, C>,
  id_of: pure fn(T) -> K,
  comes_before: pure fn(K, K) -> Bool,
  format_id: pure fn(K) -> Text,
  ids: Differ<K, Leaf<K>>,
  entry: Differ<T?, C>,
) -> List<T> fails Difference {
  old_ids = items.map(id_of)
  if first_repeat(old_ids) is some(id) {
    // A patch leaves no id repeated, but it may not leave this one at all.
    fail id_conflict(format_id(id), "a unique id", "a repeated id")
      .swapping_to("a repeated id", "no repeat")
  }

  patched = apply_entries(under_ids(items, id_of), patch, comes_before, format_id, entry)
  in_order(apply_order(ids, old_ids, order, format_id), patched, id_of, format_id)
}

fn id_conflict(take id: Text, take expected: Text?, take found: Text?) -> Difference {
  Difference { steps_outward: [:key(id)], expected, found }
}

fn first_repeat<K: Key + Copy + Owned>(ids: [K]) -> K? {
  claim (result is none) == every j in 0..ids.size {
    every i in 0..j { ids[i] != ids[j] }
  }

  var seen = Set<K>()
  for at, id in ids {
    invariant every key: K { seen.has(key) == ids[..at].has(key) }

    if not seen.add(id) { return some(id) }
  }

  none
}

fn under_ids<K: Key + Copy + Owned, T>(take items: List<T>, id_of: pure fn(T) -> K) -> Map<K, T> {
  claim every id, item in result {
    id_of(item) == id and any was in items { identical(was, item) }
  }

  claim every was in items { result.has(id_of(was)) }

  var held = Map<K, T>()
  held.reserve(items.size)
  for item in take items { _ = held.put(id_of(item), item) }
  held
}

// Puts the two halves together. They only disagree if a patch was written by hand, or an edit has
// changed an id whose fields aren't diffed as one leaf. Its inverse couldn't find that item.
fn in_order<K: Key + Copy + Owned, T>(
  ids: [K],
  take held: Map<K, T>,
  id_of: pure fn(T) -> K,
  format_id: pure fn(K) -> Text,
) -> List<T> fails Difference {
  claim if succeeds { result.size == ids.size and result.size == held.size }
  claim if succeeds {
    every i in 0..result.size {
      id_of(result[i]) == ids[i] and held.has(ids[i]) and identical(held[ids[i]], result[i])
    }
  }

  var items = List<T>(), unplaced = take held
  for id in ids {
    item = take unplaced.swap_remove(id) else fail id_conflict(format_id(id), "a value", none)
    if id_of(item) != id {
      fail id_conflict(format_id(id), format_id(id), format_id(id_of(item)))
    }

    items.push(item)
  }

  if not unplaced.is_empty() {
    fail id_conflict(format_id(unplaced.key_at(0)), none, "a value")
  }

  items
}

fn report_by_id<K: Key + Copy + Owned, T, P>(
  take edits: IdEdits<K, T, P>,
  comes_before: pure fn(K, K) -> Bool,
  format_id: pure fn(K) -> Text,
  entry: IdEntry<T, P>,
  purpose: Purpose,
) -> List<Finding> {
  var each_id = Map<K, List<Finding>>()
  for (id, change) in take edits.items.into_list() {
    each_id[id] = report_change(entry, change, purpose)
  }

  if edits.order is some(order) {
    for id, placement in placements_in(order) {
      add_placement(edit each_id.get_or_insert(id, []), placement, () => format_id(id))
    }
  }

  var findings = List<Finding>()
  for (id, inside) in take in_key_order(each_id, comes_before) {
    findings.append(all_under(:key(format_id(id)), inside))
  }

  findings
}

// A move has its own line, and an addition or a removal is the line that shows its item.
fn add_placement(edit findings: List<Finding>, placement: Placement, name: pure fn() -> Text) {
  if placement is :moved(from, to) {
    findings.insert(0, :moved(name(), from, to))
  } else if findings is [:here(before, after)] {
    findings = [:placed(placement, before, after)]
  }
}
