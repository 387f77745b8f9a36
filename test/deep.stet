// No operation's cost is the square of a value's depth, whichever combinator it recurses through.
// Each gets over ten times the time that it needs, and far less than it would if each level went
// over all those below it.

import delta { Answer, Entries, Items, ItemsById, Job, Leaf, OneOf4, Optional, Record2, Variant4 }
import delta { apply, compose, diff, invert, report }
import tasks
import ./timing { Timer }

data Level { label: Text, below: Below = :next(none) }

// Each later case takes more of the stack, so the one whose combinator takes the most is first.
type Below = by_id(List<Level>) | row(List<Level>) | table(Map<Text, Level>) | next(Level?)

type LevelPatch = distinct Box<Record2<Leaf<Text>, Variant4<Below, ById, Row, Table, Next>>>
type Row = Items<Level, LevelPatch>
type Table = Entries<Text, Level, LevelPatch>
type Next = Optional<Level, LevelPatch>
type ById = ItemsById<Bool, Level, LevelPatch>

fn level(take job: Job<Level, LevelPatch>) -> Answer<Level, LevelPatch> {
  // allow(may-not-terminate): each call is about a smaller part of a value or a patch.
  delta.recursive(
    job,
    patch => patch.value,
    LevelPatch,
    fields => delta.record2(
      fields,
      value => (value.label, value.below),
      (label, below) => Level { label, below },
      "label",
      delta.text,
      long_name,
      cases => delta.variant4(
        cases,
        value => match take value {
          :by_id(items) => :first(items)
          :row(items) => :second(items)
          :table(entries) => :third(entries)
          :next(next) => :fourth(next)
        },
        (take held: OneOf4<List<Level>, List<Level>, Map<Text, Level>, Level?>) => match take held {
          :first(items) => :by_id(items)
          :second(items) => :row(items)
          :third(entries) => :table(entries)
          :fourth(next) => :next(next)
        },
        "by_id",
        items => delta.list_by_id(
          items,
          item => item.label.is_empty(),
          (a, b) => a < b,
          id => "{id}",
          level,
        ),
        "row",
        items => delta.list(items, level),
        "table",
        entries => delta.text_map(entries, level),
        "next",
        next => delta.optional(next, level),
      ),
    ),
  )
}

// By the last route, every level's list repeats an id.
type Route = row | table | next | by_id | repeated

// A script isn't optimized, so its stack holds few levels. Long labels and names make up for that.
const depth = 1_500
const label_size = 20_000
const long_name: Text = "below".repeat(400)

// Every level has the same label, apart from the deepest.
fn tower(route: Route, letter: Str, deepest: Str) -> Level {
  var top = Level { label: deepest }
  for _ in 1..depth {
    top = Level { label: letter.repeat(label_size), below: holding(route, top) }
  }

  top
}

fn holding(route: Route, take inner: Level) -> Below {
  match route {
    :row => :row([inner])
    :table => {
      var entries = Map<Text, Level>()
      entries["key"] = inner
      :table(entries)
    }
    :next => :next(inner)
    :by_id => :by_id([inner])
    :repeated => :by_id([Level { label: "twin" }, inner])
  }
}

type Operation =
  | undo
  | report_deepest
  | report_removal
  | report_replacement
  | refuse
  | refuse_to_compose

fn is_done_right(operation: Operation, route: Route) -> Bool {
  before = tower(route, "a", "old")
  stump = Level { label: "" }
  match operation {
    :undo => {
      patch = diff(level, before, tower(route, "b", "new"))
      restored = apply(level, before, compose(level, patch, invert(level, patch)))
      diff(level, before, restored) is none
    }
    :report_deepest => {
      patch = diff(level, before, tower(route, "a", "new"))
      if route == :repeated { return delta.changes(level, patch).size == 1 }
      report(level, patch).ends_with(`"old" -> "new"`)
    }
    :report_removal => report(level, diff(level, before, stump)).contains(`"old"`)
    :report_replacement => {
      addition = diff(level, stump, tower(route, "a", "new"))
      report(level, compose(level, diff(level, before, stump), addition)).contains(`"new"`)
    }
    :refuse => {
      removal = diff(level, before, Level { label: before.label })
      _ = apply(level, tower(route, "b", "new"), removal) catch _ { return true }
      false
    }
    :refuse_to_compose => {
      removal = diff(level, before, Level { label: before.label })
      addition = diff(level, stump, tower(route, "b", "new"))
      _ = compose(level, addition, removal) catch _ { return true }
      false
    }
  }
}

// A tree of lists, whose levels have these two widths in turn, and share out the leaves.
fn bush(widths: (Int, Int), leaves: Int, label: Str) -> Level {
  if leaves <= 1 { return Level { label } }

  // allow(may-not-terminate): one of the widths is over 1.
  branch = bush((widths.1, widths.0), leaves / widths.0, label)
  Level { label: "", below: :row(List.filled(widths.0, branch)) }
}

fn reshapes(from: (Int, Int), to: (Int, Int)) -> Bool {
  before = bush(from, 5_000, "old")
  after = bush(to, 5_000, "new")
  apply(level, before, diff(level, before, after)) == after
}

const shapes: List<(Int, Int)> = [(1, 2), (2, 1), (2, 2), (2, 3), (3, 2), (1, 9), (9, 1)]

fn main() -> u8 {
  var timer = Timer { limits: tasks.Limits { cpu: :total(4s), memory: 512 << 20 } }
  for operation in Operation.all {
    for route in Route.all {
      timer.check("{operation} by {route}", () => is_done_right(operation, route))
    }
  }

  for from in shapes {
    for to in shapes {
      timer.check("reshape {from} to {to}", () => reshapes(from, to))
    }
  }

  timer.exit_code
}
