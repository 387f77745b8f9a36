// Changes and conflicts, and how they're worded.

part of delta

// One line of a report. `before` is none for something added, and `after` for something removed.
pub data Change { before: Text?, after: Text? }

// Why a patch was refused. `expected` or `found` is none where that is the absence of a value.
pub data Conflict { expected: Text?, found: Text? }

// A change or a conflict that's on its way out of the differs. In a conflict, `before` is what was
// expected and `after` is what was found.
type Difference { before: Text?, after: Text? }

fn Difference.as_change(self) -> Change { Change { before: @before, after: @after } }

fn Difference.as_conflict(self) -> Conflict { Conflict { expected: @before, found: @after } }

Change is Shown {
  fn text(self) -> Text {
    match (@before, @after) {
      (none, some(after)) => "+ {after}"
      (some(before), none) => "- {before}"
      else => "~ {or_nothing(@before)} -> {or_nothing(@after)}"
    }
  }
}

Conflict is Shown {
  fn text(self) -> Text {
    "expected {or_nothing(@expected)}, but found {or_nothing(@found)}"
  }
}

fn or_nothing(shown: Text?) -> Text { shown else "nothing" }
