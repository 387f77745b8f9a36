type Bare = IdChange<(), Empty>

// Every order of up to `size` steps, among them many that no diff would make.
fn small_orders(size: Int) -> List<IdOrder<Int>> {
  if size == 0 { return [[]] }

  var steps: IdOrder<Int> = [:keep(1)]
  for id in 1..=2 {
    steps += [:insert(id), :remove(id), :change(Leaf { before: id, after: id })]
  }

  [IdOrder<Int>()] + small_orders(size - 1).flat_map(rest => steps.map(step => [step] + rest))
}

fn each_change() -> Bare? {
  each(none, some(:changed(Empty {})), some(:added(())), some(:removed(())), some(:absent))
}

test "the quick check for room says what the full one does, once absent ids are first" {
  var items = Map<Int, Bare>(), edited = Map<Int, Bare>()
  for id in 1..=3 {
    if each_change() is some(change) { items[id] = change }

    // An edit of an item that has gone is refused before either check matters.
    if items.get(id) is not some(:removed(_) | :absent) and each(false, true) {
      edited[id] = :changed(Empty {})
    }
  }

  later = IdEdits { order: none, items: edited }
  for order in small_orders(3) {
    earlier = IdEdits { order, items }
    var has_room = true
    list_between(earlier, later).expect_room(room_in(order), hide) catch _ { has_room = false }

    expect has_room or not surely_has_room(earlier, edited)

    // Only a patch that's written by hand has such a removal, and that's left to the full check.
    if items.any((id, change) => change is :removed(_) and not order.has(:remove(id))) { continue }
    expect has_room == surely_has_room(IdEdits { order, items: absent_first(items) }, edited)
  }
}
