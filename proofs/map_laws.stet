// `by_key` keeps each law, since it does so at every key.

part of delta

type EntryKind = pure fn(Value?) -> Value?

// How an attempt to apply a patch ended.
spec fn ends_in(entry: Entry, table: Table, patch: Slots, outcome: Table?) -> Bool {
  match outcome {
    some(end) => every key: Int {
      applies_to(entry, table.get(key), patch.get(key), end.get(key))
    }
    none => any key: Int { is_refused(entry, table.get(key), patch.get(key)) }
  }
}

proof fn map_applies(entry: Entry, order: Order, table: Table, patch: Slots) {
  claim if apply_entries(table, patch, order, hide, entry) returns end {
    ends_in(entry, table, patch, end)
  } by {
    spec patched = apply_entries(table, patch, order, hide, entry)
    prove every key: Int {
      applies_to(entry, table.get(key), patch.get(key), patched.get(key))
    } by {
      applies_each_key(entry, order, table, patch, key)
    }
  }

  claim if apply_entries(table, patch, order, hide, entry) fails _ {
    ends_in(entry, table, patch, none)
  } by {
    apply_refuses_a_key(entry, order, table, patch)
  }
}

// What a key holds after its slot is applied, or none if that has no result.
spec fn held_after(entry: Entry, value: Value?, slot: Slot?) -> Value?? {
  change = slot else return some(value)
  if ask(entry, :apply(value, change)) is :value(end) { some(end) } else { none }
}

spec fn key_reaches(entry: Entry, kind: EntryKind, a: Value?, b: Value?, slot: Slot?) -> Bool {
  (slot is none) == (kind(a) == kind(b))
    and not is_refused(entry, a, slot)
    and if held_after(entry, a, slot) is some(end) { kind(end) == kind(b) }
}

proof fn entry_reaches(entry: Entry, kind: EntryKind, a: Value?, b: Value?, slot: Slot?) {
  require is_lawful(entry, kind), diffs_to(entry, a, b, slot)
  claim key_reaches(entry, kind, a, b, slot)

  use_laws(entry, kind, none, none, a, b)
}

proof fn by_key_reaches(entry: Entry, kind: EntryKind, order: Order, a: Table, b: Table) {
  require is_lawful(entry, kind)
  claim laws.reaches<Table, Slots>(
    job => by_key(job, order, hide, entry),
    (x, y) => same_entries(kind, x, y),
    a,
    b,
  )

  if diff_entries(a, b, entry, :ordinary) returns patch {
    prove every key: Int {
      key_reaches(entry, kind, a.get(key), b.get(key), patch.get(key))
    } by {
      diffs_each_key(entry, a, b, key)
      entry_reaches(entry, kind, a.get(key), b.get(key), patch.get(key))
    }

    map_applies(entry, order, a, patch)
    if not patch.is_empty() { prove patch.get(patch.key_at(0)) is not none }
  }
}

proof fn by_key_compares(entry: Entry, kind: EntryKind, order: Order, a: Table, b: Table) {
  require is_lawful(entry, kind)
  claim laws.compares<Table, Slots>(
    job => by_key(job, order, hide, entry),
    (x, y) => same_entries(kind, x, y),
    a,
    b,
  )

  if are_same_entries(a, b, entry) returns true {
    prove every key: Int { kind(a.get(key)) == kind(b.get(key)) } by {
      compare_entries_so_far(entry, a, b, a.size, key)
      part_compares(entry, kind, a.get(key), b.get(key))
    }
  }
}

spec fn key_is_fair(entry: Entry, kind: EntryKind, slot: Slot?, a: Value?, b: Value?) -> Bool {
  if kind(a) == kind(b) and held_after(entry, a, slot) is some(end) {
    not is_refused(entry, b, slot)
      and if held_after(entry, b, slot) is some(other) { kind(end) == kind(other) }
  }
}

proof fn entry_is_fair(entry: Entry, kind: EntryKind, slot: Slot?, a: Value?, b: Value?) {
  require is_lawful(entry, kind)
  claim key_is_fair(entry, kind, slot, a, b)

  use_laws(entry, kind, slot, none, a, b)
}

proof fn tables_are_fair(
  entry: Entry,
  kind: EntryKind,
  patch: Slots,
  a: Table,
  b: Table,
  end: Table,
  other: Table?,
) {
  require is_lawful(entry, kind),
    same_entries(kind, a, b),
    ends_in(entry, a, patch, end),
    ends_in(entry, b, patch, other)
  claim other is some(table) and same_entries(kind, end, table)

  prove every key: Int {
    key_is_fair(entry, kind, patch.get(key), a.get(key), b.get(key))
  } by {
    entry_is_fair(entry, kind, patch.get(key), a.get(key), b.get(key))
  }
}

proof fn by_key_is_fair(
  entry: Entry,
  kind: EntryKind,
  order: Order,
  patch: Slots?,
  a: Table,
  b: Table,
) {
  require is_lawful(entry, kind)
  claim laws.is_fair<Table, Slots>(
    job => by_key(job, order, hide, entry),
    (x, y) => same_entries(kind, x, y),
    patch,
    a,
    b,
  )

  if patch is some(slots) and same_entries(kind, a, b) {
    map_applies(entry, order, a, slots)
    map_applies(entry, order, b, slots)
    if apply_entries(a, slots, order, hide, entry) returns end {
      if apply_entries(b, slots, order, hide, entry) fails _ {
        tables_are_fair(entry, kind, slots, a, b, end, none)
      }
    }

    if apply_entries(b, slots, order, hide, entry) returns end
        and apply_entries(a, slots, order, hide, entry) fails _ {
      tables_are_fair(entry, kind, slots, b, a, end, none)
    }
  }
}

spec fn key_undoes(
  entry: Entry,
  kind: EntryKind,
  slot: Slot?,
  inverse: Slot?,
  a: Value?,
  b: Value?,
) -> Bool {
  if held_after(entry, a, slot) is some(end) and kind(end) == kind(b) {
    not is_refused(entry, b, inverse)
      and if held_after(entry, b, inverse) is some(back) { kind(back) == kind(a) }
  }
}

proof fn entry_undoes(
  entry: Entry,
  kind: EntryKind,
  slot: Slot?,
  inverse: Slot?,
  a: Value?,
  b: Value?,
) {
  require is_lawful(entry, kind), inverts_to(entry, slot, inverse)
  claim key_undoes(entry, kind, slot, inverse, a, b)
    and key_undoes(entry, kind, inverse, slot, b, a)

  use_laws(entry, kind, slot, none, a, b)
}

proof fn tables_undo(
  entry: Entry,
  kind: EntryKind,
  order: Order,
  patch: Slots,
  inverse: Slots,
  a: Table,
  b: Table,
) {
  require every key: Int {
    key_undoes(entry, kind, patch.get(key), inverse.get(key), a.get(key), b.get(key))
  }

  claim if apply_entries(a, patch, order, hide, entry) returns end
      and same_entries(kind, end, b)
      and apply_entries(b, inverse, order, hide, entry) returns back {
    same_entries(kind, back, a)
  }

  claim if apply_entries(a, patch, order, hide, entry) returns end
      and apply_entries(b, inverse, order, hide, entry) fails _ {
    not same_entries(kind, end, b)
  }

  map_applies(entry, order, a, patch)
  map_applies(entry, order, b, inverse)
}

proof fn by_key_undoes(
  entry: Entry,
  kind: EntryKind,
  order: Order,
  patch: Slots?,
  a: Table,
  b: Table,
) {
  require is_lawful(entry, kind)
  claim laws.undoes<Table, Slots>(
    job => by_key(job, order, hide, entry),
    (x, y) => same_entries(kind, x, y),
    patch,
    a,
    b,
  )

  if patch is some(slots) and invert_entries(slots, entry) returns inverse {
    prove every key: Int {
      key_undoes(entry, kind, slots.get(key), inverse.get(key), a.get(key), b.get(key))
        and key_undoes(entry, kind, inverse.get(key), slots.get(key), b.get(key), a.get(key))
    } by {
      inverts_each_key(entry, slots, key)
      entry_undoes(entry, kind, slots.get(key), inverse.get(key), a.get(key), b.get(key))
    }

    tables_undo(entry, kind, order, slots, inverse, a, b)
    tables_undo(entry, kind, order, inverse, slots, b, a)
  }
}

spec fn key_composes(
  entry: Entry,
  kind: EntryKind,
  earlier: Slot?,
  later: Slot?,
  both: Slot?,
  start: Value?,
) -> Bool {
  at_once = held_after(entry, start, both)
  middle = held_after(entry, start, earlier)
    else return not is_refused(entry, start, earlier) or at_once is none
  in_turn = held_after(entry, middle, later)
    else return not is_refused(entry, middle, later) or at_once is none
  not is_refused(entry, start, both) and if at_once is some(end) { kind(end) == kind(in_turn) }
}

proof fn entry_composes(
  entry: Entry,
  kind: EntryKind,
  earlier: Slot?,
  later: Slot?,
  both: Slot?,
  start: Value?,
) {
  require is_lawful(entry, kind), composes_to(entry, earlier, later, both)
  claim key_composes(entry, kind, earlier, later, both, start)

  use_laws(entry, kind, earlier, later, start, start)
}

proof fn entry_refuses(entry: Entry, kind: EntryKind, earlier: Slot?, later: Slot?, start: Value?) {
  require is_lawful(entry, kind)
  claim if cannot_follow(entry, earlier, later)
      and held_after(entry, start, earlier) is some(middle) {
    held_after(entry, middle, later) is none
  }

  use_laws(entry, kind, earlier, later, start, start)
}

proof fn tables_compose(
  entry: Entry,
  kind: EntryKind,
  earlier: Slots,
  later: Slots,
  both: Slots,
  start: Table,
  middle: Table?,
  in_turn: Table?,
  at_once: Table?,
) {
  require every key: Int {
    key_composes(entry, kind, earlier.get(key), later.get(key), both.get(key), start.get(key))
  }

  require ends_in(entry, start, earlier, middle), ends_in(entry, start, both, at_once)
  require if middle is some(table) {
    ends_in(entry, table, later, in_turn)
  } else {
    in_turn is none
  }

  claim laws.end_alike<Table>((x, y) => same_entries(kind, x, y), at_once, in_turn)
}

proof fn tables_refuse(
  entry: Entry,
  kind: EntryKind,
  earlier: Slots,
  later: Slots,
  start: Table,
  middle: Table,
  in_turn: Table?,
) {
  require is_lawful(entry, kind),
    any key: Int { cannot_follow(entry, earlier.get(key), later.get(key)) }
  require ends_in(entry, start, earlier, middle), ends_in(entry, middle, later, in_turn)
  claim in_turn is none

  prove every key: Int {
    in_turn is none or not cannot_follow(entry, earlier.get(key), later.get(key))
  } by {
    entry_refuses(entry, kind, earlier.get(key), later.get(key), start.get(key))
  }
}

proof fn by_key_composes(
  entry: Entry,
  kind: EntryKind,
  order: Order,
  earlier: Slots?,
  later: Slots?,
  start: Table,
) {
  require is_lawful(entry, kind)
  claim laws.composes<Table, Slots>(
    job => by_key(job, order, hide, entry),
    (x, y) => same_entries(kind, x, y),
    earlier,
    later,
    start,
  )

  if earlier is some(first) and later is some(second) {
    map_applies(entry, order, start, first)
    if apply_entries(start, first, order, hide, entry) returns middle {
      map_applies(entry, order, middle, second)
      if compose_entries(first, second, hide, entry) fails _
          and apply_entries(middle, second, order, hide, entry) returns end {
        compose_refuses_a_key(entry, first, second)
        tables_refuse(entry, kind, first, second, start, middle, end)
      }
    }

    if compose_entries(first, second, hide, entry) returns both {
      prove every key: Int {
        key_composes(entry, kind, first.get(key), second.get(key), both.get(key), start.get(key))
      } by {
        composes_each_key(entry, first, second, key)
        entry_composes(entry, kind, first.get(key), second.get(key), both.get(key), start.get(key))
      }

      map_applies(entry, order, start, both)
      if apply_entries(start, first, order, hide, entry) fails _
          and apply_entries(start, both, order, hide, entry) returns at_once {
        tables_compose(entry, kind, first, second, both, start, none, none, at_once)
      }

      if apply_entries(start, first, order, hide, entry) returns middle {
        if apply_entries(start, both, order, hide, entry) returns at_once {
          if apply_entries(middle, second, order, hide, entry) returns end {
            tables_compose(entry, kind, first, second, both, start, middle, end, at_once)
          }

          if apply_entries(middle, second, order, hide, entry) fails _ {
            tables_compose(entry, kind, first, second, both, start, middle, none, at_once)
          }
        }

        if apply_entries(start, both, order, hide, entry) fails _
            and apply_entries(middle, second, order, hide, entry) returns end {
          tables_compose(entry, kind, first, second, both, start, middle, end, none)
        }
      }
    }
  }
}

internal proof fn by_key_is_lawful(
  entry: Entry,
  kind: EntryKind,
  order: Order,
  trial: Trial<Table, Slots>,
) {
  require is_lawful(entry, kind)
  claim laws.passes<Table, Slots>(
    job => by_key(job, order, hide, entry),
    (x, y) => same_entries(kind, x, y),
    trial,
  )

  by_key_reaches(entry, kind, order, trial.a, trial.b)
  by_key_compares(entry, kind, order, trial.a, trial.b)
  by_key_is_fair(entry, kind, order, trial.earlier, trial.a, trial.b)
  by_key_undoes(entry, kind, order, trial.earlier, trial.a, trial.b)
  by_key_composes(entry, kind, order, trial.earlier, trial.later, trial.a)
}
