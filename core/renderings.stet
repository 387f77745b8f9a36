// A whole value, as it's written in a report.
//
// Its pieces are only joined at the end, or each level would copy the text of all those below it.

part of delta

// A record's fields are kept apart, so that the record around a nameless one can list them as its
// own.
type Rendering = written(Text) | pieces(List<Rendering>) | fields(List<Rendering>)

// No less than the passes that `as_text` takes over it.
spec fn work_for(rendering: Rendering) -> Int {
  claim result > 0

  match rendering {
    :written(_) => 1
    :pieces(pieces) => 1 + pieces.sum(each => work_for(each))
    :fields(fields) => 4 + fields.size + fields.sum(each => work_for(each))
  }
}

fn Rendering.as_text(take self) -> Text {
  claim terminates

  var whole = "", waiting: List<Rendering> = [self]
  while take waiting.pop() is some(next) {
    decreases waiting.sum(each => work_for(each))

    match take next {
      :written(written) => whole.add(written)
      :pieces(pieces) => {
        var left = take pieces
        left.reverse()
        waiting.append(left)
      }
      :fields(fields) => waiting.push(enclosed("\{", fields, "}"))
    }
  }

  whole
}

// Puts commas between the parts, and brackets around them.
fn enclosed(open: Str, take parts: List<Rendering>, close: Str) -> Rendering {
  claim work_for(result) <= 3 + parts.size + parts.sum(each => work_for(each))

  var pieces: List<Rendering> = [:written(open)]
  for at, piece in take parts {
    invariant pieces.sum(each => work_for(each))
      <= 1 + at + (old parts)[..at].sum(each => work_for(each))

    if at > 0 { pieces.push(:written(", ")) }
    pieces.push(piece)
  }

  pieces.push(:written(close))
  :pieces(pieces)
}

fn Rendering.with_prefix(take self, take prefix: Text) -> Rendering {
  :pieces([:written(prefix), self])
}

// What a part adds to the fields of its record.
fn Rendering.as_fields(take self, name: Str) -> List<Rendering> {
  if not name.is_empty() { return [@with_prefix("{name}: ")] }
  match take self {
    :fields(fields) => fields
    other => [other]
  }
}

// A case is written as `off`, `level(3)` or `disk {size: 9}`, depending on what it holds.
fn Rendering.as_case(take self, name: Str) -> Rendering {
  if name.is_empty() { return self }
  if self is :fields([]) { return :written(name) }
  if self is :fields(_) { @with_prefix("{name} ") } else { enclosed("{name}(", [self], ")") }
}
