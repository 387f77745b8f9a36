// What each operation on a map does to one key, for any differ of its entries.

part of delta

type Table = Map<Int, Value>
type Slot = Optional<Value, Patch>
type Slots = Map<Int, Slot>
type Entry = Differ<Value?, Slot>
type Order = pure fn(Int, Int) -> Bool

// A key's format only words a conflict. The proofs use the one that shows the least.
internal fn hide(_key: Int) -> Text { "***" }

spec fn diffs_to(entry: Entry, a: Value?, b: Value?, slot: Slot?) -> Bool {
  if a is none and b is none {
    slot is none
  } else {
    ask(entry, :diff(a, b, :ordinary)) is :diffed(found) and found == slot
  }
}

spec fn applies_to(entry: Entry, value: Value?, slot: Slot?, end: Value?) -> Bool {
  if slot is some(change) {
    ask(entry, :apply(value, change)) is :value(found) and found == end
  } else {
    end == value
  }
}

spec fn is_refused(entry: Entry, value: Value?, slot: Slot?) -> Bool {
  slot is some(change) and ask(entry, :apply(value, change)) is :refused(_)
}

spec fn inverts_to(entry: Entry, slot: Slot?, inverse: Slot?) -> Bool {
  if slot is some(change) {
    ask(entry, :invert(change)) is :patch(found) and inverse == some(found)
  } else {
    inverse is none
  }
}

spec fn composes_to(entry: Entry, earlier: Slot?, later: Slot?, both: Slot?) -> Bool {
  first = earlier else return both == later
  second = later else return both == earlier
  ask(entry, :compose(first, second)) is :patch(found) and both == some(found)
}

spec fn cannot_follow(entry: Entry, earlier: Slot?, later: Slot?) -> Bool {
  earlier is some(first)
    and later is some(second)
    and ask(entry, :compose(first, second)) is :refused(_)
}

// Whether a loop over the map has been through this key after n passes.
spec fn is_done<V>(entries: Map<Int, V>, n: Int, key: Int) -> Bool {
  entries.position(key) is some(at) and at < n
}

proof fn next_entry<V: Copy + Owned>(entries: Map<Int, V>, n: Int, key: Int) {
  require 0 <= n < entries.size

  spec pair = entries.into_list()[n]
  claim identical(entries.get(pair.0), some(pair.1)) and not is_done(entries, n, pair.0)
  claim is_done(entries, n + 1, key) == (is_done(entries, n, key) or key == pair.0)
}

proof fn invert_entries_so_far(entry: Entry, patch: Slots, n: Int, key: Int) {
  require 0 <= n <= patch.size, invert_entries<Int, Value, Slot>.given(patch, entry).reaches(n)

  spec inverse = invert_entries<Int, Value, Slot>.given(patch, entry).after(n).inverse.get(key)
  claim if is_done(patch, n, key) {
    inverts_to(entry, patch.get(key), inverse)
  } else {
    inverse is none
  }

  if n == 0 { return }
  invert_entries_so_far(entry, patch, n - 1, key)
  next_entry(patch, n - 1, key)
}

proof fn inverts_each_key(entry: Entry, patch: Slots, key: Int) {
  claim if invert_entries(patch, entry) returns inverse {
    inverts_to(entry, patch.get(key), inverse.get(key))
  }

  if invert_entries(patch, entry) returns _ { invert_entries_so_far(entry, patch, patch.size, key) }
}

proof fn compose_entries_so_far(entry: Entry, earlier: Slots, later: Slots, n: Int, key: Int) {
  require 0 <= n <= later.size,
    compose_entries<Int, Value, Slot>.given(earlier, later, hide, entry).reaches(n)

  spec both =
    compose_entries<Int, Value, Slot>.given(earlier, later, hide, entry).after(n).both.get(key)
  claim if is_done(later, n, key) {
    composes_to(entry, earlier.get(key), later.get(key), both)
  } else {
    both == earlier.get(key)
  }

  if n == 0 { return }
  compose_entries_so_far(entry, earlier, later, n - 1, key)
  next_entry(later, n - 1, key)
}

proof fn composes_each_key(entry: Entry, earlier: Slots, later: Slots, key: Int) {
  claim if compose_entries(earlier, later, hide, entry) returns both {
    composes_to(entry, earlier.get(key), later.get(key), both.get(key))
  } by {
    compose_entries_so_far(entry, earlier, later, later.size, key)
  }
}

proof fn compose_refuses_a_key(entry: Entry, earlier: Slots, later: Slots) {
  claim if compose_entries(earlier, later, hide, entry) fails _ {
    any key: Int { cannot_follow(entry, earlier.get(key), later.get(key)) }
  } by {
    spec n = compose_entries<Int, Value, Slot>.given(earlier, later, hide, entry).passes()
    prove n < later.size
    spec key = later.into_list()[n].0
    compose_entries_so_far(entry, earlier, later, n, key)
    next_entry(later, n, key)
    prove cannot_follow(entry, earlier.get(key), later.get(key))
  }
}

proof fn compare_entries_so_far(entry: Entry, a: Table, b: Table, n: Int, key: Int) {
  require 0 <= n <= a.size, are_same_entries<Int, Value, Slot>.given(a, b, entry).reaches(n)

  spec unmatched = are_same_entries<Int, Value, Slot>.given(a, b, entry).after(n).unmatched.get(key)
  claim if is_done(a, n, key) {
    seems_same(entry, a.get(key), b.get(key))
  } else {
    unmatched == b.get(key)
  }

  if n == 0 { return }
  compare_entries_so_far(entry, a, b, n - 1, key)
  next_entry(a, n - 1, key)
}

proof fn diff_old_keys(entry: Entry, a: Table, b: Table, n: Int, key: Int) {
  require 0 <= n <= a.size,
    diff_entries<Int, Value, Slot>.given(a, b, entry, :ordinary).loop(1).reaches(n)

  spec slot =
    diff_entries<Int, Value, Slot>.given(a, b, entry, :ordinary).loop(1).after(n).patch.get(key)
  spec unmatched =
    diff_entries<Int, Value, Slot>.given(a, b, entry, :ordinary).loop(1).after(n).unmatched.get(key)
  claim if is_done(a, n, key) {
    diffs_to(entry, a.get(key), b.get(key), slot) and unmatched is none
  } else {
    slot is none and unmatched == b.get(key)
  }

  if n == 0 { return }
  diff_old_keys(entry, a, b, n - 1, key)
  next_entry(a, n - 1, key)
}

proof fn diff_adds_key(entry: Entry, a: Table, b: Table, n: Int, key: Int) {
  require 0 <= n,
    diff_entries<Int, Value, Slot>.given(a, b, entry, :ordinary).loop(2).reaches(n + 1)

  spec added =
    diff_entries<Int, Value, Slot>.given(a, b, entry, :ordinary).loop(1).after(a.size).unmatched
  spec was =
    diff_entries<Int, Value, Slot>.given(a, b, entry, :ordinary).loop(2).after(n).patch.get(key)
  spec now =
    diff_entries<Int, Value, Slot>.given(a, b, entry, :ordinary).loop(2).after(n + 1).patch.get(key)
  claim n < added.size
  claim if added.into_list()[n].0 != key { now == was }
  claim if added.into_list()[n].0 == key and was is none {
    diffs_to(entry, none, added.into_list()[n].1, now)
  }
}

proof fn diff_new_keys(entry: Entry, a: Table, b: Table, n: Int, key: Int) {
  require 0 <= n, diff_entries<Int, Value, Slot>.given(a, b, entry, :ordinary).loop(2).reaches(n)

  spec added =
    diff_entries<Int, Value, Slot>.given(a, b, entry, :ordinary).loop(1).after(a.size).unmatched
  spec slot =
    diff_entries<Int, Value, Slot>.given(a, b, entry, :ordinary).loop(2).after(n).patch.get(key)
  claim if a.has(key) or is_done(added, n, key) {
    diffs_to(entry, a.get(key), b.get(key), slot)
  } else {
    slot is none
  }

  diff_old_keys(entry, a, b, a.size, key)
  if n == 0 { return }
  diff_new_keys(entry, a, b, n - 1, key)
  diff_adds_key(entry, a, b, n - 1, key)
  next_entry(added, n - 1, key)  // That pass is the only one that meets its key.
}

proof fn diffs_each_key(entry: Entry, a: Table, b: Table, key: Int) {
  claim if diff_entries(a, b, entry, :ordinary) returns patch {
    diffs_to(entry, a.get(key), b.get(key), patch.get(key))
  }

  if diff_entries(a, b, entry, :ordinary) returns _ {
    diff_old_keys(entry, a, b, a.size, key)
    diff_new_keys(
      entry,
      a,
      b,
      diff_entries<Int, Value, Slot>.given(a, b, entry, :ordinary).loop(2).passes(),
      key,
    )
  }
}

proof fn apply_old_keys(entry: Entry, order: Order, table: Table, patch: Slots, n: Int, key: Int) {
  require 0 <= n <= table.size,
    apply_entries<Int, Value, Slot>.given(table, patch, order, hide, entry).loop(1).reaches(n)

  spec end = apply_entries<Int, Value, Slot>.given(table, patch, order, hide, entry)
    .loop(1)
    .after(n).patched
    .get(key)
  spec unused = apply_entries<Int, Value, Slot>.given(table, patch, order, hide, entry)
    .loop(1)
    .after(n).unused
    .get(key)
  claim if is_done(table, n, key) {
    applies_to(entry, table.get(key), patch.get(key), end) and unused is none
  } else {
    end is none and unused == patch.get(key)
  }

  if n == 0 { return }
  apply_old_keys(entry, order, table, patch, n - 1, key)
  next_entry(table, n - 1, key)
}

// Sorting loses no entry and invents none, even by an ordering that isn't a valid one.
proof fn sorts_every_entry(patch: Slots, order: Order, key: Int) {
  claim if in_key_order(patch, order) returns pairs {
    (every pair in pairs { patch.get(pair.0) == some(pair.1) })
      and (not patch.has(key) or any pair in pairs { pair.0 == key })
  }
}

proof fn sorts_each_key_once(patch: Slots, order: Order, n: Int) {
  claim if in_key_order(patch, order) returns pairs and 0 <= n < pairs.size {
    every i in 0..n { pairs[i].0 != pairs[n].0 }
  }
}

proof fn apply_leaves_other_keys(
  entry: Entry,
  order: Order,
  table: Table,
  patch: Slots,
  n: Int,
  key: Int,
) {
  require 0 <= n
  require apply_entries<Int, Value, Slot>.given(table, patch, order, hide, entry)
    .loop(2)
    .reaches(n + 1)

  spec passes =
    apply_entries<Int, Value, Slot>.given(table, patch, order, hide, entry).loop(1).passes()
  spec unused = apply_entries<Int, Value, Slot>.given(table, patch, order, hide, entry)
    .loop(1)
    .after(passes).unused
  spec pairs = in_key_order(unused, order)
  spec was =
    apply_entries<Int, Value, Slot>.given(table, patch, order, hide, entry).loop(2).after(n).patched
  spec now = apply_entries<Int, Value, Slot>.given(table, patch, order, hide, entry)
    .loop(2)
    .after(n + 1).patched
  claim n < pairs.size
  claim if pairs[n].0 != key { now.get(key) == was.get(key) }
}

proof fn apply_adds_key(entry: Entry, order: Order, table: Table, patch: Slots, n: Int) {
  require 0 <= n
  require apply_entries<Int, Value, Slot>.given(table, patch, order, hide, entry)
    .loop(2)
    .reaches(n + 1)

  spec passes =
    apply_entries<Int, Value, Slot>.given(table, patch, order, hide, entry).loop(1).passes()
  spec unused = apply_entries<Int, Value, Slot>.given(table, patch, order, hide, entry)
    .loop(1)
    .after(passes).unused
  spec pairs = in_key_order(unused, order)
  spec was =
    apply_entries<Int, Value, Slot>.given(table, patch, order, hide, entry).loop(2).after(n).patched
  spec now = apply_entries<Int, Value, Slot>.given(table, patch, order, hide, entry)
    .loop(2)
    .after(n + 1).patched

  require n < pairs.size, was.get(pairs[n].0) is none

  claim applies_to(entry, none, pairs[n].1, now.get(pairs[n].0))
}

proof fn apply_new_keys(entry: Entry, order: Order, table: Table, patch: Slots, n: Int, key: Int) {
  require 0 <= n
  require apply_entries<Int, Value, Slot>.given(table, patch, order, hide, entry).loop(2).reaches(n)

  spec passes =
    apply_entries<Int, Value, Slot>.given(table, patch, order, hide, entry).loop(1).passes()
  spec unused = apply_entries<Int, Value, Slot>.given(table, patch, order, hide, entry)
    .loop(1)
    .after(passes).unused
  spec pairs = in_key_order(unused, order)
  spec now =
    apply_entries<Int, Value, Slot>.given(table, patch, order, hide, entry).loop(2).after(n).patched
  claim n <= pairs.size
    and if table.has(key) or pairs[..n].any(pair => pair.0 == key) {
      applies_to(entry, table.get(key), patch.get(key), now.get(key))
    } else {
      now.get(key) is none
    }

  apply_old_keys(entry, order, table, patch, passes, key)
  if n == 0 { return }
  apply_new_keys(entry, order, table, patch, n - 1, key)
  apply_leaves_other_keys(entry, order, table, patch, n - 1, key)
  sorts_every_entry(unused, order, key)
  if pairs[n - 1].0 == key {
    sorts_each_key_once(unused, order, n - 1)
    apply_adds_key(entry, order, table, patch, n - 1)
  }
}

proof fn applies_each_key(entry: Entry, order: Order, table: Table, patch: Slots, key: Int) {
  claim if apply_entries(table, patch, order, hide, entry) returns patched {
    applies_to(entry, table.get(key), patch.get(key), patched.get(key))
  } by {
    spec passes =
      apply_entries<Int, Value, Slot>.given(table, patch, order, hide, entry).loop(1).passes()
    spec unused = apply_entries<Int, Value, Slot>.given(table, patch, order, hide, entry)
      .loop(1)
      .after(passes).unused
    spec added =
      apply_entries<Int, Value, Slot>.given(table, patch, order, hide, entry).loop(2).passes()
    apply_old_keys(entry, order, table, patch, passes, key)
    apply_new_keys(entry, order, table, patch, added, key)
    sorts_every_entry(unused, order, key)
  }
}

proof fn apply_refuses_an_old_key(entry: Entry, order: Order, table: Table, patch: Slots) {
  require not apply_entries<Int, Value, Slot>.given(table, patch, order, hide, entry)
    .loop(1)
    .reaches(table.size)
  claim if apply_entries(table, patch, order, hide, entry) fails _ {
    any key: Int { is_refused(entry, table.get(key), patch.get(key)) }
  } by {
    spec n =
      apply_entries<Int, Value, Slot>.given(table, patch, order, hide, entry).loop(1).passes()
    prove n < table.size
    spec key = table.into_list()[n].0
    apply_old_keys(entry, order, table, patch, n, key)
    next_entry(table, n, key)
    prove is_refused(entry, table.get(key), patch.get(key))
  }
}

proof fn apply_stops_adding(entry: Entry, order: Order, table: Table, patch: Slots, n: Int) {
  require 0 <= n
  require apply_entries<Int, Value, Slot>.given(table, patch, order, hide, entry).loop(2).reaches(n)
  require not apply_entries<Int, Value, Slot>.given(table, patch, order, hide, entry)
    .loop(2)
    .reaches(n + 1)

  spec passes =
    apply_entries<Int, Value, Slot>.given(table, patch, order, hide, entry).loop(1).passes()
  spec unused = apply_entries<Int, Value, Slot>.given(table, patch, order, hide, entry)
    .loop(1)
    .after(passes).unused
  spec pairs = in_key_order(unused, order)
  claim if apply_entries(table, patch, order, hide, entry) fails _ { n < pairs.size }
  claim if apply_entries(table, patch, order, hide, entry) fails _ and n < pairs.size {
    is_refused(entry, none, pairs[n].1)
  }
}

proof fn apply_refuses_a_key(entry: Entry, order: Order, table: Table, patch: Slots) {
  claim if apply_entries(table, patch, order, hide, entry) fails _ {
    any key: Int { is_refused(entry, table.get(key), patch.get(key)) }
  } by {
    if apply_entries<Int, Value, Slot>.given(table, patch, order, hide, entry)
        .loop(1)
        .reaches(table.size) {
      spec passes =
        apply_entries<Int, Value, Slot>.given(table, patch, order, hide, entry).loop(1).passes()
      spec unused = apply_entries<Int, Value, Slot>.given(table, patch, order, hide, entry)
        .loop(1)
        .after(passes).unused
      spec added =
        apply_entries<Int, Value, Slot>.given(table, patch, order, hide, entry).loop(2).passes()
      apply_stops_adding(entry, order, table, patch, added)
      spec pair = in_key_order(unused, order)[added]
      apply_old_keys(entry, order, table, patch, passes, pair.0)
      sorts_every_entry(unused, order, pair.0)
    } else {
      apply_refuses_an_old_key(entry, order, table, patch)
    }
  }
}
