// An edit never lands on an item with another id.

part of delta

// The item is what its id's own change makes of the one that had that id, or of nothing if none had
// it. Without a change, it's that item as it was. An item's id is `named(item).id`.
spec fn follows_its_id(
  entry: Entry,
  named: Kind,
  items: [Value],
  patch: Slots,
  item: Value,
) -> Bool {
  id = named(item).id
  if items.all(was => named(was).id != id) { return applies_to(entry, none, patch.get(id), item) }
  any was in items {
    named(was).id == id and applies_to(entry, was, patch.get(id), item)
  }
}

// Any list, the halves of any patch, and any position in the result.
internal data IdTrial { items: List<Value>, order: IdOrder<Int>?, patch: Slots, at: Int }

internal spec fn follows_ids(
  named: Kind,
  comes_before: Order,
  ids: Differ<Int, Leaf<Int>>,
  entry: Entry,
  trial: IdTrial,
) -> Bool {
  IdTrial { items, order, patch, at } = trial
  if apply_by_id(
    items,
    order,
    patch,
    item => named(item).id,
    comes_before,
    hide,
    ids,
    entry,
  ) returns end {
    if 0 <= at < end.size { follows_its_id(entry, named, items, patch, end[at]) }
  }
}

internal proof fn apply_follows_ids(
  named: Kind,
  comes_before: Order,
  ids: Differ<Int, Leaf<Int>>,
  entry: Entry,
  trial: IdTrial,
) {
  claim follows_ids(named, comes_before, ids, entry, trial)

  IdTrial { items, order, patch, at } = trial
  if apply_by_id(
    items,
    order,
    patch,
    item => named(item).id,
    comes_before,
    hide,
    ids,
    entry,
  ) returns end
      and under_ids(items, item => named(item).id) returns held
      and 0 <= at < end.size {
    applies_each_key(entry, comes_before, held, patch, named(end[at]).id)
  }
}
