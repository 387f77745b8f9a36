// Composes the patches of lists that are followed by id.
//
// The orders and the items are composed apart, but that isn't enough, since one patch's order could
// contradict the other's items. So the two patches also have to agree about the list that lies
// between them, in two ways:
// - Whereabouts. If both name an id, they agree on whether it's there, and on its position.
// - Room. An order gives the positions of some ids, and keeps the list's other items without naming
//   them. The number of those others is its room. An id that has to be in the list, and that
//   neither patch gives a position, has to be one of them. So there can't be more such ids than the
//   room.

part of delta

fn compose_by_id<K: Key + Copy + Owned, T, P>(
  take earlier: IdEdits<K, T, P>,
  take later: IdEdits<K, T, P>,
  format_id: pure fn(K) -> Text,
  ids: Differ<K, Leaf<K>>,
  entry: IdEntry<T, P>,
) -> IdEdits<K, T, P> fails Difference {
  if not later.only_edits() {
    return compose_in_full(earlier, later, format_id, ids, entry)
  }

  // Edits can come in long runs, so they have a quick path. They leave the order alone and expect
  // no positions, and composing the items refuses one whose id has gone. That leaves only the room.
  if surely_has_room(earlier, later.items) {
    return IdEdits {
      order: earlier.order,
      items: compose_entries(earlier.items, later.items, format_id, entry),
    }
  }

  // If the full check finds room, the quick one can have missed it because an absent id wasn't
  // first. Mend that now, or each later edit would be slow too. Other patches never take the quick
  // path, so they leave the sorting to the first edit that needs it.
  both = compose_in_full(earlier, later, format_id, ids, entry)
  IdEdits { order: both.order, items: absent_first(both.items) }
}

fn IdEdits.only_edits(self) -> Bool {
  @order is none and @items.all((_, change) => change is :changed(_))
}

// This costs as much as all of both patches.
fn compose_in_full<K: Key + Copy + Owned, T, P>(
  take earlier: IdEdits<K, T, P>,
  take later: IdEdits<K, T, P>,
  format_id: pure fn(K) -> Text,
  ids: Differ<K, Leaf<K>>,
  entry: IdEntry<T, P>,
) -> IdEdits<K, T, P> fails Difference {
  between = list_between(earlier, later)
  items = compose_entries(earlier.items, later.items, format_id, entry)
  order = compose_orders(ids, earlier.order, later.order)
  between.expect_agreement(format_id)
  if order is some(steps) { between.expect_room(room_in(steps), format_id) }
  IdEdits { order, items }
}

fn room_in<K>(order: [ItemEdit<K, Leaf<K>>]) -> Int {
  order.sum(step => if step is :keep(count) { Int(count) } else { 0 })
}

type Side = before | after
type Whereabouts = absent | somewhere | at(Int)

// The list between two patches. Each id that the earlier one names is `found` where that leaves it,
// and each that the later one names is `expected` where that needs it.
type Between<K: Key> { found: Map<K, Whereabouts>, expected: Map<K, Whereabouts> }

fn list_between<K: Key + Copy + Owned, T, P>(
  earlier: IdEdits<K, T, P>,
  later: IdEdits<K, T, P>,
) -> Between<K> {
  Between { found: whereabouts(earlier, :after), expected: whereabouts(later, :before) }
}

// What a patch says of each id that it names, in the list on one side of it.
fn whereabouts<K: Key + Copy + Owned, T, P>(
  edits: IdEdits<K, T, P>,
  side: Side,
) -> Map<K, Whereabouts> {
  var known = Map<K, Whereabouts>()
  for id, change in edits.items {
    is_absent = if side == :before {
      change is :added(_) | :absent
    } else {
      change is :removed(_) | :absent
    }

    known[id] = if is_absent { :absent } else { :somewhere }
  }

  order = edits.order else return known
  Positions { before, after } = positions_in(order)
  for id, at in if side == :before { before } else { after } { known[id] = :at(at) }
  known
}

fn Between.expect_agreement(self, format_id: pure fn(K) -> Text) fails Difference {
  for id, expected in @expected {
    found = @found.get(id) else continue
    if found == expected or (found, expected) is (:somewhere, :at(_)) | (:at(_), :somewhere) {
      continue
    }

    name = format_id(id)
    fail id_conflict(name, expected.as_text(name), found.as_text(name))
  }
}

fn Whereabouts.as_text(self, id: Str) -> Text? {
  match self {
    :absent => none
    :somewhere => "a value"
    :at(at) => id_at(id, at)
  }
}

// `room` is that of the composed order.
fn Between.expect_room(self, room: Int, format_id: pure fn(K) -> Text) fails Difference {
  var used = 0
  for id, found in @found {
    if found is not :somewhere or @expected.get(id) is some(:at(_)) { continue }
    if used >= room { fail @no_room_for(id, room, format_id) }
    used += 1
  }

  for id, expected in @expected {
    if expected is not :somewhere or @found.has(id) { continue }
    if used >= room { fail @no_room_for(id, room, format_id) }
    used += 1
  }
}

// The extra id is only to blame if one patch names all of the list's items without it. Otherwise it
// could be any of the others that isn't there.
fn Between.no_room_for(self, extra: K, room: Int, format_id: pure fn(K) -> Text) -> Difference {
  size = room
    + @found.count((_, found) => found is :at(_))
    + @expected.count((id, expected) => expected is :at(_) and @found.get(id) is not some(:at(_)))
  if not @expected.has(extra) and present_in(@expected) == size {
    return id_conflict(format_id(extra), none, "a value")
  }

  if not @found.has(extra) and present_in(@found) == size {
    return id_conflict(format_id(extra), "a value", none)
  }

  named = present_in(@found)
    + @expected.count((id, expected) => expected is not :absent and not @found.has(id))
  Difference {
    expected: "at most {size.with_noun("id", "ids")}",
    found: "{named} in the two patches",
  }
}

fn present_in<K: Key>(known: Map<K, Whereabouts>) -> Int {
  known.count((_, place) => place is not :absent)
}

// True only if edits to these ids would pass `expect_room`. A long run of edits asks this for each
// one, so it mustn't go through the earlier patch's items. It starts from the number of all the ids
// that are named, and takes away those that need no room, of which there are usually few.
fn surely_has_room<K: Key + Copy + Owned, T, P>(
  earlier: IdEdits<K, T, P>,
  edited: Map<K, IdChange<T, P>>,
) -> Bool {
  order = earlier.order else return true
  named = earlier.items.size + edited.count((id, _) => not earlier.items.has(id))
  excess = named - room_in(order)
  if excess <= 0 { return true }

  var placed_or_gone = Set<K>()
  for step in order {
    if id_after(step) is some(id) and (earlier.items.has(id) or edited.has(id)) {
      placed_or_gone.add(id)
    } else if step is :remove(id) and earlier.items.get(id) is some(:removed(_)) {
      placed_or_gone.add(id)
    }
  }

  // No order names an id that came and went, so this rests on the Map's own order, and finds those
  // that `absent_first` has put first. To miss one only costs time, since the full check follows.
  for id, change in earlier.items {
    if change is not :absent { break }
    placed_or_gone.add(id)
  }

  excess <= placed_or_gone.size
}

// They stay first through any number of edits, since `compose_entries` only moves the entry that it
// changes and the last one.
fn absent_first<K: Key, T, P>(take items: Map<K, IdChange<T, P>>) -> Map<K, IdChange<T, P>> {
  var pairs = items.into_list()
  pairs.sort_by(pair => pair.1 is not :absent)
  Map.of_pairs(pairs)
}
