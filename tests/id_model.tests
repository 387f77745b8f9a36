// Checks `list_by_id` against a slow model of its documented rules, and against the laws.

import delta { Placement, apply, compose, diff, invert, report_lines }
import ./agendas { Task, Tasks, TasksPatch, agenda, listed, reorder, tick }
import ./helpers { arrangements, check_undone_moves, refusal_to_compose }
import ./laws { applied, check_composition, check_laws }

fn ids(items: Tasks) -> List<Int> { items.map(item => item.id) }
fn place(items: Tasks, id: Int) -> Int? { ids(items).find(id) }
fn item_with(items: Tasks, id: Int) -> Task? { items[try place(items, id)] }
fn repeats(items: Tasks) -> Bool { Set.of(ids(items)).size < items.size }

// Tries every choice of the old list's ids that the new list has in the same order.
fn staying(before: Tasks, after: Tasks) -> List<Int> {
  var choices: List<List<Int>> = [[]]
  for id in ids(before) { choices += choices.map(chosen => chosen + [id]) }
  possible = choices.filter(chosen => ids(after).filter(id => chosen.has(id)) == chosen)
  possible.min_by(chosen => (-chosen.size, chosen.filter_map(id => place(before, id))))
    else panic("choosing nothing is possible")
}

fn is_beside_a_shift(items: Tasks, id: Int, stay: [Int]) -> Bool {
  at = place(items, id) else return false
  [at - 1, at + 1].any(next => items.get(next) is some(item) and not stay.has(item.id))
}

// What the patch from `before` to `after` makes of `found`, or none if it's refused.
fn by_hand(before: Tasks, after: Tasks, found: Tasks) -> Tasks? {
  if before == after { return found }
  if repeats(before) or repeats(after) {
    return if found == before { after } else { none }
  }

  if repeats(found) { return none }

  var edited = copy found
  for was in before {
    now = item_with(after, was.id) else {
      if not found.has(was) { return none }
      continue
    }

    if was == now { continue }
    edit item = edited[try place(found, was.id)]
    if was.title != now.title and replace(edit item.title, now.title) != was.title { return none }
    if was.done != now.done and replace(edit item.done, now.done) != was.done { return none }
  }

  if ids(before) == ids(after) { return edited }
  if found.size != before.size { return none }

  stay = staying(before, after)
  for at, id in ids(before) {
    is_expected =
      not stay.has(id) or is_beside_a_shift(before, id, stay) or is_beside_a_shift(after, id, stay)
    if is_expected and found[at].id != id { return none }
  }

  if ids(after).any(id => not ids(before).has(id) and ids(found).has(id)) { return none }
  after.map(item => if place(before, item.id) is some(at) { edited[at] } else { item })
}

// Each line's id and placement, which is none for an edit.
type Summary = List<(Text, Placement?)>

fn summary(patch: TasksPatch?) -> Summary {
  report_lines(agenda, patch)
    .map(line => (delta.path_text(line.change.path.first_items(1)), line.placement))
}

fn summary_by_hand(before: Tasks, after: Tasks, stay: [Int]) -> Summary {
  var lines = Summary()
  for id in 1..=6 {
    name = "[#{id}]"
    match (place(before, id), place(after, id)) {
      (none, none) => {}
      (none, some(to)) => lines.push((name, some(:added(to))))
      (some(from), none) => lines.push((name, some(:removed(from))))
      (some(from), some(to)) => {
        if not stay.has(id) { lines.push((name, some(:moved(from, to)))) }
        if before[from].title != after[to].title { lines.push((name, none)) }
        if before[from].done != after[to].done { lines.push((name, none)) }
      }
    }
  }

  lines
}

fn check_diff(before: Tasks, after: Tasks, others: [Tasks]) {
  patch = diff(agenda, before, after)
  for found in others {
    expect applied(agenda, found, patch) == by_hand(before, after, found)
  }

  if repeats(before) or repeats(after) {
    expect summary(patch) == if before == after { Summary() } else { [("", none)] }
    return
  }

  stay = staying(before, after)
  expect summary(patch) == summary_by_hand(before, after, stay)
  expect summary(invert(agenda, patch)) == summary_by_hand(after, before, stay)
}

// Renaming the ids would turn any other old list into one of these.
test "every small patch does what the model says, on every small list" {
  before = listed(List.filled_by(each(0..=4), at => at + 1))
  all = arrangements([1, 2, 3, 4], 4).map(order => listed(order))
  for after in all { check_diff(before, after, all) }
}

test "every shuffle of six has the fewest moves" {
  before = listed([3, 1, 6, 2, 5, 4])
  for order in arrangements([1, 2, 3, 4, 5, 6], 6) {
    if order.size == 6 { check_diff(before, listed(order), [before]) }
  }
}

type Spot = Int where 0 <= it <= 5
type Action = put(Spot, id: Spot) | drop(Spot) | move(Spot, Spot) | tick(Spot) | rename(Spot)

// Each version is a small edit of the last. Putting in an id may repeat it.
fn versions(actions: [Action]) -> List<Tasks> {
  var items = listed([1, 2, 3, 4, 5]), all: List<Tasks> = [items]
  for action in actions {
    match action {
      :put(at, id) => items.insert(min(at, items.size), listed([id + 1])[0])
      :drop(at) => if at < items.size { _ = items.remove(at) }
      :move(from, to) => if from < items.size {
        item = items.remove(from)
        items.insert(min(to, items.size), item)
      }
      :tick(at) => if at < items.size { items[at].done = not items[at].done }
      :rename(at) => if at < items.size { items[at].title.add("!") }
    }

    all.push(items)
  }

  all
}

test "the patch between any two versions does what the model says on the rest" (
  actions: [Action; 5],
) {
  all = versions(actions)
  for before in all {
    for after in all { check_diff(before, after, all) }
  }
}

test "an added or moved item lands between its neighbors" (
  actions: [Action; 2],
  others: [Action; 3],
) {
  all = versions(actions)
  after = all[2]
  patch = diff(agenda, all[0], after)
  for found in versions(others) {
    patched = applied(agenda, found, patch) else continue
    for line in report_lines(agenda, patch) {
      some(:added(at) | :moved(_, at)) = line.placement else continue
      for near in at - 1..=at + 1 { expect patched.get(near)?.id == after.get(near)?.id }
    }
  }
}

test "a composed patch reports each item's net change" (actions: [Action; 6]) {
  all = versions(actions)
  var both: TasksPatch? = none
  for at in 1..all.size {
    after = all[at]
    both = compose(agenda, both, diff(agenda, all[at - 1], after))
    expect apply(agenda, all[0], both) == after
    expect summary(compose(agenda, both, invert(agenda, both))) == []
    if repeats(after) { continue }

    // It needn't have the fewest moves, but what it doesn't move has to be in order.
    lines = summary(both)
    stay =
      ids(all[0]).filter(id => not lines.any(line => line.0 == "[#{id}]" and line.1 is not none))
    expect ids(after).filter(id => stay.has(id)) == stay
    expect lines == summary_by_hand(all[0], after, stay)
  }
}

test "the inverse of any two reorders of four items moves the same ones" {
  orders = arrangements([1, 2, 3, 4], 4).filter(order => order.size == 4)
  middle = orders[each(0..orders.size)]
  for end in orders {
    first = reorder([1, 2, 3, 4], middle)
    second = reorder(middle, end)
    both = compose(agenda, first, second)
    check_undone_moves(agenda, both)

    // And it accepts just what undoing each in turn does.
    in_turn = compose(agenda, invert(agenda, second), invert(agenda, first))
    for found in orders.map(order => listed(order)) {
      expect applied(agenda, found, invert(agenda, both)) == applied(agenda, found, in_turn)
    }
  }
}

test "the inverse of any run of a session's patches moves the same items" (actions: [Action; 8]) {
  all = versions(actions)
  for start in 0..all.size {
    var both: TasksPatch? = none
    for at in start + 1..all.size {
      both = compose(agenda, both, diff(agenda, all[at - 1], all[at]))
      check_undone_moves(agenda, both)
    }
  }
}

test "small lists by id keep the laws, with or without repeats" {
  plain = [
    listed([]),
    listed([1]),
    listed([1, 2]),
    listed([2, 1]),
    listed([3, 1, 2]),
    listed([1, 2, 3]),
  ]
  check_laws(agenda, plain + [listed([2, 1], done: [1]), listed([1, 1]), listed([1, 1], done: [1])])
}

test "patches by id keep the laws out of order, on other versions" (actions: [Action; 4]) {
  all = versions(actions)
  steps = List.filled_by(4, at => diff(agenda, all[at], all[at + 1]))
  pairs = List.filled_by(3, at => compose(agenda, steps[at], steps[at + 1]))
  for earlier in steps + pairs {
    for later in steps + pairs.map(patch => invert(agenda, patch)) {
      check_composition(agenda, earlier, later, all)
    }
  }
}

test "two patches compose just if some list would accept them in turn" {
  small = arrangements([1, 2, 3], 3)
  ticks = [1, 2, 3].map(tick) + [compose(agenda, tick(2), tick(3))]
  laters = ticks + small.flat_map(before => small.map(after => reorder(before, after)))
  start = List.filled_by(each(0..=3), at => at + 1)
  lists = arrangements([1, 2, 3, 4, 5], 3).map(order => listed(order))
  for earlier in ticks + small.map(after => reorder(start, after)) {
    middles = lists.filter_map(items => applied(agenda, items, earlier))
    for later in laters {
      can_follow = middles.any(items => applied(agenda, items, later) is not none)
      expect (refusal_to_compose(agenda, earlier, later) == "composed") == can_follow
    }
  }
}
