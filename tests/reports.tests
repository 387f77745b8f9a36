// A report tells its reader what a patch does: one who follows it by hand gets the same value.

import delta { Change, changes, diff, invert, show }
import ./cells { Cell, Column, SlotPatch, holders, simple_values, slot }

fn parts(value: Cell?) -> List<Cell?> {
  var all: List<Cell?> = [value]
  if value is some(:row(items)) { all += items.flat_map(parts) }
  if value is some(:table(cells)) { all += cells.values().flat_map(parts) }
  all
}

// Reads a value back, by finding the one that's shown that way.
fn parse(shown: Text?, known: [Cell?]) -> Cell? {
  written = try shown
  known[known.find_where(value => show(slot, value) == written) else panic("no such value")]
}

// Makes the change that one line describes, where `+` adds an item or a key and `-` takes one away.
fn follow(edit value: Cell?, path: [delta.Step], line: Change, known: [Cell?]) {
  if path.is_empty() {
    expect value == parse(line.before, known)
    value = parse(line.after, known)
    return
  }

  adds = path.size == 1 and line.before is none
  removes = path.size == 1 and line.after is none
  if path[0] is :index(at) and edit value is some(:row(items)) {
    if adds { items.insert(at, none) }
    follow(edit items[at], path[1..], line, known)
    if removes { _ = items.remove(at) }
  } else if path[0] is :key(shown) and edit value is some(:table(cells)) {
    key = Column(shown.to_int() else panic("a key is a number"))
    expect adds != cells.has(key)
    follow(edit cells.get_or_insert(key, none), path[1..], line, known)
    if removes { _ = cells.swap_remove(key) }
  } else {
    panic("the path leads nowhere")
  }
}

fn check_report(before: Cell?, patch: SlotPatch?, after: Cell?) {
  var value = copy before
  lines = changes(slot, patch)
  known = parts(before) + parts(after)

  // A removed item has its old position, so those go first, from the end.
  removals = lines.filter(line => line.after is none).reversed()
  for line in removals + lines.filter(line => line.after is not none) {
    follow(edit value, line.path, line, known)
  }

  expect value == after
}

fn check_reports(before: Cell?, after: Cell?) {
  patch = diff(slot, before, after)
  check_report(before, patch, after)
  check_report(after, invert(slot, patch), before)
}

test "following the report of two small values turns one into the other" {
  values = simple_values() + holders(simple_values())
  for before in values {
    for after in values {
      check_reports(before, after)
      check_reports(Cell.row([before]), Cell.row([after]))
    }
  }
}

test "following the report of any two values turns one into the other" (a: Cell?, b: Cell?) {
  check_reports(a, b)
}
