// A report tells its reader what a patch does: one who follows it by hand gets the same value.

import delta { Answer, Change, Entries, Items, Job, Leaf, OneOf3, Optional, Variant3 }
import delta { apply, changes, compose, diff, invert, show }

type Column = Int where 0 <= it <= 1
type Cell = number(Int) | row(List<Cell?>) | table(Map<Column, Cell?>)

type SlotPatch = Optional<Cell, CellPatch>
type RowPatch = Items<Cell?, SlotPatch>

type CellPatch =
  distinct Box<Variant3<Cell, Leaf<Int>, RowPatch, Entries<Column, Cell?, SlotPatch>>>

fn slot(take job: Job<Cell?, SlotPatch>) -> Answer<Cell?, SlotPatch> { delta.optional(job, cell) }

// The cases have no names, so that a path has only indexes and keys.
fn cell(take job: Job<Cell, CellPatch>) -> Answer<Cell, CellPatch> {
  delta.recursive(
    job,
    patch => patch.value,
    CellPatch,
    cases => delta.variant3(
      cases,
      value => match take value {
        :number(n) => :first(n)
        :row(items) => :second(items)
        :table(cells) => :third(cells)
      },
      (take held: OneOf3<Int, List<Cell?>, Map<Column, Cell?>>) => match take held {
        :first(n) => :number(n)
        :second(items) => :row(items)
        :third(cells) => :table(cells)
      },
      "",
      delta.plain,
      "",
      items => delta.list(items, slot),
      "",
      cells => delta.map(cells, (a, b) => a < b, key => "{key}", slot),
    ),
  )
}

fn parts(value: Cell?) -> List<Cell?> {
  var all: List<Cell?> = [value]
  if value is some(:row(items)) { all += items.flat_map(parts) }
  if value is some(:table(cells)) { all += cells.values().flat_map(parts) }
  all
}

// Reads a value back, by finding the one that's shown that way.
fn parse(shown: Text?, known: [Cell?]) -> Cell? {
  written = try shown
  known[known.find_where(value => show(slot, value) == written) else panic("no such value")]
}

// Makes the change that one line describes, where `+` adds an item or a key and `-` takes one away.
fn follow(edit value: Cell?, path: [delta.Step], line: Change, known: [Cell?]) {
  if path.is_empty() {
    expect value == parse(line.before, known)
    value = parse(line.after, known)
    return
  }

  adds = path.size == 1 and line.before is none
  removes = path.size == 1 and line.after is none
  if path[0] is :index(at) and edit value is some(:row(items)) {
    if adds { items.insert(at, none) }
    follow(edit items[at], path[1..], line, known)
    if removes { _ = items.remove(at) }
  } else if path[0] is :key(shown) and edit value is some(:table(cells)) {
    key = Column(shown.to_int() else panic("a key is a number"))
    expect adds != cells.has(key)
    follow(edit cells.get_or_insert(key, none), path[1..], line, known)
    if removes { _ = cells.swap_remove(key) }
  } else {
    panic("the path leads nowhere")
  }
}

fn check_report(before: Cell?, patch: SlotPatch?, after: Cell?) {
  var value = copy before
  lines = changes(slot, patch)
  known = parts(before) + parts(after)

  // A removed item has its old position, so those go first, from the end.
  removals = lines.filter(line => line.after is none).reversed()
  for line in removals + lines.filter(line => line.after is not none) {
    follow(edit value, line.path, line, known)
  }

  expect value == after
}

fn check_reports(before: Cell?, after: Cell?) {
  patch = diff(slot, before, after)
  check_report(before, patch, after)
  check_report(after, invert(slot, patch), before)
}

fn simple_values() -> List<Cell?> { [none, some(:number(1)), some(:number(2))] }

// Every row and table of up to two of these.
fn holders(values: [Cell?]) -> List<Cell?> {
  var rows: List<List<Cell?>> = [[]]
  for first in values {
    rows.push([first])
    for second in values { rows.push([first, second]) }
  }

  var all = List<Cell?>()
  for items in rows {
    all.push(Cell.row(items))
    all.push(Cell.table(Map.of_pairs(List.filled_by(items.size, at => (Column(at), items[at])))))
  }

  all
}

test "following the report of two small values turns one into the other" {
  values = simple_values() + holders(simple_values())
  for before in values {
    for after in values {
      check_reports(before, after)
      check_reports(Cell.row([before]), Cell.row([after]))
    }
  }
}

test "following the report of any two values turns one into the other" (a: Cell?, b: Cell?) {
  check_reports(a, b)
}

fn has_place(value: Cell?, step: delta.Step) -> Bool {
  match value {
    some(:row(items)) => step is :index(at) and at < items.size
    some(:table(cells)) => cells.any((key, _) => step == :key("{key}"))
    else => false
  }
}

test "a conflict says that an item or a key is missing just if it is" {
  wants_rows = each(false, true)
  values = holders(simple_values()).filter(value => (value is some(:row(_))) == wants_rows)
  expected = values[each(0..values.size)]
  found = values[each(0..values.size)]
  for next in values {
    patch = diff(slot, expected, next)
    _ = apply(slot, found, patch) catch conflict { check_sides(conflict, expected, found) }
    for start in values {
      _ = compose(slot, diff(slot, start, found), patch) catch conflict {
        check_sides(conflict, expected, found)
      }
    }
  }
}

fn check_sides(conflict: delta.Conflict, expected: Cell?, found: Cell?) {
  [step] = conflict.path else return
  expect (conflict.expected is not none) == has_place(expected, step)
  expect (conflict.found is not none) == has_place(found, step)
}
