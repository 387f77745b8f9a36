// `list` keeps each law, since its code follows the model, and the model does.

part of delta

proof fn list_applies(part: Part, items: List<Value>, edits: List<Edit>) {
  claim if laws.applied<List<Value>, List<Edit>>(
    job => list(job, part),
    items,
    some(edits),
  ) returns end {
    end == run(part, moves(edits), items)
  }

  apply_follows_model(part, items, edits)
}

internal proof fn list_is_fair(
  part: Part,
  kind: Kind,
  patch: List<Edit>?,
  a: List<Value>,
  b: List<Value>,
) {
  require is_sound(part, kind)
  claim laws.is_fair<List<Value>, List<Edit>>(
    job => list(job, part),
    (x, y) => same_items(kind, x, y),
    patch,
    a,
    b,
  )

  if patch is some(edits) and same_items(kind, a, b) {
    list_applies(part, a, edits)
    list_applies(part, b, edits)
    run_is_fair(part, kind, moves(edits), a, b)
  }
}

internal proof fn list_undoes(
  part: Part,
  kind: Kind,
  patch: List<Edit>?,
  a: List<Value>,
  b: List<Value>,
) {
  require is_sound(part, kind)
  claim laws.undoes<List<Value>, List<Edit>>(
    job => list(job, part),
    (x, y) => same_items(kind, x, y),
    patch,
    a,
    b,
  )

  if patch is some(edits) and invert_items(part, edits) returns inverse {
    invert_follows_model(part, edits)
    list_applies(part, a, edits)
    list_applies(part, b, inverse)
    undo_undoes(part, kind, moves(edits), a, b)
  }
}

internal proof fn list_composes(
  part: Part,
  kind: Kind,
  earlier: List<Edit>?,
  later: List<Edit>?,
  start: List<Value>,
) {
  require is_sound(part, kind)
  claim laws.composes<List<Value>, List<Edit>>(
    job => list(job, part),
    (x, y) => same_items(kind, x, y),
    earlier,
    later,
    start,
  )

  if earlier is some(first) and later is some(second) {
    compose_follows_model(part, first, second)
    merge_composes(part, kind, moves(first), moves(second), start)
    list_applies(part, start, first)
    if apply_items(part, start, first) returns middle { list_applies(part, middle, second) }
    if compose_items(part, first, second) returns both { list_applies(part, start, both) }
  }
}

internal proof fn list_reaches(part: Part, kind: Kind, a: List<Value>, b: List<Value>) {
  require is_sound(part, kind)
  claim laws.reaches<List<Value>, List<Edit>>(
    job => list(job, part),
    (x, y) => same_items(kind, x, y),
    a,
    b,
  )

  if diff_items(part, a, b, :ordinary) returns edits {
    spec at_end = diff_items<Value, Patch>.given(part, a, b, :ordinary).loop(1).passes()
    diff_follows_model(part, a, b)
    diff_leads(part, kind, moves(edits), a, b, at_end)
    diff_keeps_the_same(part, kind, moves(edits), a, b, at_end)
    keeps_agree(edits)
    list_applies(part, a, edits)
  }
}

internal proof fn list_compares(part: Part, kind: Kind, a: List<Value>, b: List<Value>) {
  require is_lawful(part, kind)
  claim laws.compares<List<Value>, List<Edit>>(
    job => list(job, part),
    (x, y) => same_items(kind, x, y),
    a,
    b,
  )

  if are_same_items(part, a, b) returns true {
    compares_each_item(part, a, b)
    prove every at in 0..a.size { kind(a[at]) == kind(b[at]) } by {
      spec from_end = a.size - 1 - at
      part_compares(part, kind, a[a.size - 1 - from_end], b[b.size - 1 - from_end])
    }
  }
}
