// Changes and conflicts, and how they're worded.

part of delta

// One step from a value to a part of it. A key or an id is as its differ formats it. In a Change,
// an index is the item's position after the patch, or before it if the item is removed.
pub type Step = field(Text) | case(Text) | key(Text) | index(Int)

// A path leaves out a part with no name, since its own parts count as those of the value around it.
fn Step.is_nameless(self) -> Bool { self is :field("") | :case("") }

// One line of a report. `before` is none for something added, and `after` for something removed.
// The fields are just as their formats wrote them, and are only escaped when the Change is printed.
pub data Change { path: List<Step>, before: Text?, after: Text? }

// Where an item comes, goes or moves, in a list that's followed by id. Positions count from 0.
pub type Placement = added(at: Int) | removed(at: Int) | moved(from: Int, to: Int)

// A Change, with its item's positions if it has any. They aren't in Change or Step, since callers'
// patterns list all of those types' fields and cases.
pub data Line { change: Change, placement: Placement? = none }

// Why a patch was refused. `expected` or `found` is none where that is the absence of a value.
pub data Conflict { path: List<Step>, expected: Text?, found: Text? }

// A conflict that's on its way out of the differs, each of which adds its step.
//
// If exchanging `expected` and `found` would make them untrue, `when_swapped` has the two to give
// instead. It's in a Box since every level of a deep value keeps room on the stack for several
// Differences.
type Difference {
  steps_outward: List<Step> = [],
  expected: Text?,
  found: Text?,
  when_swapped: Box<(Text?, Text?)>? = none,
}

fn Difference.under(take self, step: Step) -> Difference {
  var difference = take self
  if not step.is_nameless() { difference.steps_outward.push(step) }
  difference
}

// For a difference in what an item, a key or an optional holds. If that's an optional itself, its
// none is written out, since a missing side would mean that the place isn't there.
fn Difference.held(take self) -> Difference {
  if not @steps_outward.is_empty() { return self }
  Difference { expected: take @expected else "none", found: take @found else "none" }
}

// For a conflict that was found by applying an inverse, whose sides are the other way round.
fn Difference.swapped(take self) -> Difference {
  (expected, found) = if take @when_swapped is some(sides) {
    sides.value
  } else {
    (@found, @expected)
  }

  Difference { steps_outward: @steps_outward, expected, found }
}

fn Difference.swapping_to(take self, take expected: Text?, take found: Text?) -> Difference {
  Difference { ..self, when_swapped: Box.of((expected, found)) }
}

fn Difference.as_conflict(self) -> Conflict {
  Conflict { path: @steps_outward.reversed(), expected: @expected, found: @found }
}

// A list's size and an id's position, as one side of a conflict. They read the same whether the
// list's own patch finds the conflict, or one that expects a whole value with the list inside.
fn size_text(size: Int) -> Text { size.with_noun("item", "items") }
fn id_at(id: Str, at: Int) -> Text { "{id} at {at}" }

Change is Shown {
  fn text(self) -> Text {
    place = label(@path)
    one_line(match (@before, @after) {
      (none, some(after)) => "+ {place}{after}"
      (some(before), none) => "- {place}{before}"
      else => "~ {place}{or_nothing(@before)} -> {or_nothing(@after)}"
    })
  }
}

Line is Shown {
  fn text(self) -> Text {
    placement = @placement else return "{@change}"
    item = path_text(@change.path)
    one_line(match placement {
      :added(at) => "+ {item} at {at}: {or_nothing(@change.after)}"
      :removed(at) => "- {item} at {at}: {or_nothing(@change.before)}"
      :moved(from, to) => "> {item}: moved from {from} to {to}"
    })
  }
}

Conflict is Shown {
  fn text(self) -> Text {
    one_line("{label(@path)}expected {or_nothing(@expected)}, but found {or_nothing(@found)}")
  }
}

// Escapes what could start another line, or redraw one in a terminal. Otherwise a value could put a
// change in a report that the patch doesn't make, or hide one that it does.
fn one_line(written: Str) -> Text {
  var line = ""
  for c in written.chars {
    if c == '\n' {
      line.add(`\n`)
    } else if c.is_unsafe_to_print() {
      line.add("\\u{Int(c).hex(4)}")
    } else {
      line.push_char(c)
    }
  }

  line
}

// Writes a path as it would be in code, such as `servers["web"].port`.
pub fn path_text(path: [Step]) -> Text {
  var written = ""
  for step in path {
    match step {
      :field(name) | :case(name) => written.add(if written.is_empty() { name } else { ".{name}" })
      :key(key) => written.add("[{key}]")
      :index(index) => written.add("[{index}]")
    }
  }

  written
}

fn label(path: [Step]) -> Text {
  if path.is_empty() { "" } else { "{path_text(path)}: " }
}

fn or_nothing(shown: Text?) -> Text { shown else "nothing" }
