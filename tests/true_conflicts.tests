// What a conflict says that it expected and found is true, at the place that it names. Each side is
// checked by following the path by hand, in the value that the patch was made from or that it met.

import delta { Answer, Conflict, Entries, Items, ItemsById, Job, Leaf, OneOf4, Optional, Record2 }
import delta { Step, Variant4, apply, compose, diff, show }
import ./cells { Cell, holders, simple_values, slot }
import ./helpers { arrangements }

type Node = number(Int) | row(List<Node>) | table(Map<Int, Node>) | roster(List<Member>)
data Member { id: Int, node: Node = :number(0) }

type MemberPatch = Record2<Leaf<Int>, NodePatch>
type RosterPatch = ItemsById<Int, Member, MemberPatch>
type RootPatch = Optional<Node, NodePatch>
type TablePatch = Entries<Int, Node, NodePatch>

type NodePatch =
  distinct Box<Variant4<Node, Leaf<Int>, Items<Node, NodePatch>, TablePatch, RosterPatch>>

fn root(take job: Job<Node?, RootPatch>) -> Answer<Node?, RootPatch> { delta.optional(job, node) }

fn node(take job: Job<Node, NodePatch>) -> Answer<Node, NodePatch> {
  delta.recursive(
    job,
    patch => patch.value,
    NodePatch,
    cases => delta.variant4(
      cases,
      value => match take value {
        :number(n) => :first(n)
        :row(items) => :second(items)
        :table(cells) => :third(cells)
        :roster(members) => :fourth(members)
      },
      (take held: OneOf4<Int, List<Node>, Map<Int, Node>, List<Member>>) => match take held {
        :first(n) => :number(n)
        :second(items) => :row(items)
        :third(cells) => :table(cells)
        :fourth(members) => :roster(members)
      },
      "number",
      delta.plain,
      "row",
      items => delta.list(items, node),
      "table",
      cells => delta.map(cells, (a, b) => a < b, key => "{key}", node),
      "roster",
      roster,
    ),
  )
}

fn roster(take job: Job<List<Member>, RosterPatch>) -> Answer<List<Member>, RosterPatch> {
  delta.list_by_id(job, item => item.id, (a, b) => a < b, id => "#{id}", member)
}

fn member(take job: Job<Member, MemberPatch>) -> Answer<Member, MemberPatch> {
  delta.record2(
    job,
    value => (value.id, value.node),
    (id, held) => Member { id, node: held },
    "id",
    delta.plain,
    "node",
    node,
  )
}

// Checks a conflict between two values, with the part of its path that's inside them. `is_whole`
// says that the patch expects all of the first.
fn check_nodes(conflict: Conflict, path: [Step], expected: Node?, found: Node?, is_whole: Bool) {
  if path.is_empty() {
    return check_sides(conflict, node_truths(expected), node_truths(found))
  }

  rest = path[1..]
  match (path[0], expected, found) {
    (:case("number"), some(:number(a)), some(:number(b))) => check_sides(conflict, ["{a}"], ["{b}"])
    (:case("row"), some(:row(a)), some(:row(b))) => if rest is [:index(at), ..] {
      expect a.size == b.size
      check_nodes(conflict, rest[1..], a[at], b[at], is_whole)
    } else {
      check_sides(conflict, [counted(a.size)], [counted(b.size)])
    }
    (:case("table"), some(:table(a)), some(:table(b))) if rest is [:key(name), ..] => {
      key = name.to_int() else panic("a key is a number")
      check_nodes(conflict, rest[1..], a.get(key), b.get(key), is_whole)
    }
    (:case("roster"), some(:roster(a)), some(:roster(b))) => {
      check_rosters(conflict, rest, a, b, is_whole)
    }
    else => panic("the path leads nowhere")
  }
}

fn check_rosters(
  conflict: Conflict,
  path: [Step],
  a: List<Member>,
  b: List<Member>,
  is_whole: Bool,
) {
  [:key(name), ..] = path else return check_whole_rosters(conflict, a, b)
  if path.size > 1 {
    return check_nodes(
      conflict,
      path[2..],
      named(a, name)[0].node,
      named(b, name)[0].node,
      is_whole,
    )
  }

  // A patch expects no id to be repeated, even one that it knows nothing of.
  var expected = member_truths(a, name), found = member_truths(b, name)
  if named(a, name).is_empty() { expected.push("a unique id") }

  // A list's own patch says which id it found in this one's position.
  if not is_whole and a.find_where(item => "#{item.id}" == name) is some(at) and at < b.size {
    found.push("#{b[at].id} at {at}")
  }

  check_sides(conflict, expected, found)
}

fn check_whole_rosters(conflict: Conflict, a: List<Member>, b: List<Member>) {
  // Two patches may name more ids between them than the list has room for.
  for size in [a.size, b.size] {
    if conflict.expected != "at most {size.with_noun("id", "ids")}" { continue }
    ids = Set.of((a + b).map(item => item.id)).size
    more = List.filled_by(ids - size, over => some("{size + over + 1} in the two patches"))
    expect more.has(conflict.found)
    return
  }

  check_sides(conflict, [counted(a.size), show(roster, a)], [counted(b.size), show(roster, b)])
}

fn check_sides(conflict: Conflict, expected: List<Text?>, found: List<Text?>) {
  expect conflict.expected != conflict.found
  expect expected.has(conflict.expected)
  expect found.has(conflict.found)
}

// All that could truly be said of a place.
fn node_truths(place: Node?) -> List<Text?> {
  written = show(node, place else return [none])
  ["a value", written, "{written.cut('(').0}"]
}

fn member_truths(members: List<Member>, name: Str) -> List<Text?> {
  if named(members, name).size > 1 { return ["a repeated id"] }
  at = members.find_where(item => "#{item.id}" == name) else return [none, "no repeat"]
  ["a value", "a unique id", "no repeat", show(member, members[at]), "{name} at {at}"]
}

fn named(members: [Member], name: Str) -> List<Member> {
  members.filter(item => "#{item.id}" == name)
}

fn counted(size: Int) -> Text { size.with_noun("item", "items") }

// Each patch from `expected` meets `found`, as a value and as what each other patch has made.
fn check_conflicts(expected: Node?, found: Node?, others: [Node?]) {
  earliers = others.map(start => diff(root, start, found))
  for next in others {
    patch = diff(root, expected, next)
    _ = apply(root, found, patch) catch conflict {
      check_nodes(conflict, conflict.path, expected, found, is_whole: next is none)
    }

    for earlier in earliers {
      _ = compose(root, earlier, patch) catch conflict {
        check_nodes(conflict, conflict.path, expected, found, is_whole: next is none)
      }
    }
  }
}

fn roster_of(ids: [Int], number: Int = 0) -> Node? {
  Node.roster(ids.map(id => Member { id, node: :number(number) }))
}

test "a conflict between any two orders of up to four items is true" {
  all = arrangements([1, 2, 3, 4], 4).map(ids => roster_of(ids))
  expected = all[each(0..all.size)]
  for found in all {
    check_conflicts(expected, found, [none, roster_of([1, 2, 3, 4]), roster_of([3, 1, 2])])
  }
}

test "a conflict between patches that edit every item, or meet a repeated id, is true" {
  all = (arrangements([1, 2, 3, 4], 3) + [[1, 1], [2, 3, 3]]).filter(ids => not ids.is_empty())
  expected = all[each(0..all.size)]
  for found in all {
    check_conflicts(roster_of(expected), roster_of(found), [
      none,
      roster_of(expected, 1),
      roster_of(found, 1),
      roster_of([5] + expected, 1),
      roster_of(found + [5]),
      roster_of(found + [5], 1),
    ])
  }
}

type Few = Int where 0 <= it <= 2
type Action = put | drop | rotate | clear
data Edit { route: [Few; 2], depth: Few, at: Few, action: Action }

// Every kind of node lies inside every other.
fn sample(kind: Int, depth: Int) -> Node {
  if depth == 0 { return :number(kind) }
  below = List.filled_by(3, at => sample(at, depth - 1))
  match kind {
    0 => :row(below)
    1 => :table(Map.of_pairs(List.filled_by(3, at => (at, below[at]))))
    else => :roster(List.filled_by(3, id => Member { id, node: below[id] }))
  }
}

fn change(edit value: Node, route: [Few], at: Int, action: Action) {
  if route is [next, ..] {
    match edit value {
      :row(items) if next < items.size => return change(edit items[next], route[1..], at, action)
      :table(cells) if cells.has(next) => return change(edit cells[next], route[1..], at, action)
      :roster(all) if next < all.size => return change(edit all[next].node, route[1..], at, action)
      else => {}
    }
  }

  if action == :clear {
    value = :number(at)
    return
  }

  match edit value {
    :number(n) => n += 1
    :row(items) => rearrange(edit items, at, action, Node.number(9))
    :table(cells) => if action == :put { cells[at] = :number(9) } else { cells.swap_remove(at) }
    :roster(all) => rearrange(edit all, at, action, Member { id: at + 2 })
  }
}

fn rearrange<T>(edit items: List<T>, at: Int, action: Action, take new: T) {
  if action == :put { return items.insert(min(at, items.size), new) }
  if at >= items.size { return }
  item = items.remove(at)
  if action == :rotate { items.push(item) }
}

test "a conflict between any versions of a nested value is true" (kind: Few, edits: [Edit; 3]) {
  var value = sample(kind, 3), versions: List<Node?> = [none, value]
  for step in edits {
    change(edit value, step.route[..step.depth], step.at, step.action)
    versions.push(value)
  }

  for expected in versions {
    for found in versions { check_conflicts(expected, found, versions) }
  }
}

fn has_place(value: Cell?, step: Step) -> Bool {
  match value {
    some(:row(items)) => step is :index(at) and at < items.size
    some(:table(cells)) => cells.any((key, _) => step == :key("{key}"))
    else => false
  }
}

test "a conflict says that an item or a key is missing just if it is" {
  wants_rows = each(false, true)
  values = holders(simple_values()).filter(value => (value is some(:row(_))) == wants_rows)
  expected = values[each(0..values.size)]
  found = values[each(0..values.size)]
  for next in values {
    patch = diff(slot, expected, next)
    _ = apply(slot, found, patch) catch conflict { check_missing_sides(conflict, expected, found) }
    for start in values {
      _ = compose(slot, diff(slot, start, found), patch) catch conflict {
        check_missing_sides(conflict, expected, found)
      }
    }
  }
}

fn check_missing_sides(conflict: Conflict, expected: Cell?, found: Cell?) {
  [step] = conflict.path else return
  expect (conflict.expected is not none) == has_place(expected, step)
  expect (conflict.found is not none) == has_place(found, step)
}
