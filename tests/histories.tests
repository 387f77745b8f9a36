// Runs generated editing sessions on a type that nests every kind of combinator. The model is a
// list of whole snapshots. Each version is a small edit of the last, so patches overlap often.

import delta { Answer, Entries, Items, Job, Leaf, OneOf4, Optional, Record3, Variant4 }
import delta { apply, compose, diff, invert, list, optional, plain }
import ./laws { check_composition }

type Digit = Int where 0 <= it <= 2

data Note { rank: Int, body: Node, reply: Node? }
type Node = blank | row(List<Node>) | table(Map<Int, Node>) | note(Note)

type NodePatch = distinct Box<Variant4<Node, delta.Empty, Items<Node, NodePatch>, Entries<Int, Node, NodePatch>, NotePatch>>
type NotePatch = Record3<Leaf<Int>, NodePatch, Optional<Node, NodePatch>>

fn node(take job: Job<Node, NodePatch>) -> Answer<Node, NodePatch> {
  delta.recursive(
    job,
    patch => patch.value,
    NodePatch,
    cases => delta.variant4(
      cases,
      value => match take value {
        :blank => :first(())
        :row(items) => :second(items)
        :table(cells) => :third(cells)
        :note(held) => :fourth(held)
      },
      (take held: OneOf4<(), List<Node>, Map<Int, Node>, Note>) => match take held {
        :first(_) => :blank
        :second(items) => :row(items)
        :third(cells) => :table(cells)
        :fourth(value) => :note(value)
      },
      "blank",
      delta.empty,
      "row",
      items => list(items, node),
      "table",
      cells => delta.map(cells, (a, b) => a < b, key => "{key}", node),
      "note",
      note,
    ),
  )
}

fn note(take job: Job<Note, NotePatch>) -> Answer<Note, NotePatch> {
  delta.record3(
    job,
    value => (value.rank, value.body, value.reply),
    (rank, body, reply) => Note { rank, body, reply },
    "rank",
    plain,
    "body",
    node,
    "reply",
    reply => optional(reply, node),
  )
}

type Action = clear | wrap_in_row | wrap_in_table | wrap_in_note | grow(Digit) | shrink(Digit)

// The action is taken as far down the path as the document goes.
data Step { path: [Digit; 3], depth: Int where 0 <= it <= 3, action: Action }

fn edit_at(edit target: Node, path: [Digit], action: Action) {
  if path.first() is some(turn) {
    match edit target {
      :row(items) => if edit items.get(turn) is some(item) {
        return edit_at(edit item, path[1..], action)
      }
      :table(cells) => if edit cells.get(turn) is some(cell) {
        return edit_at(edit cell, path[1..], action)
      }
      :note(held) => {
        if turn > 0 and edit held.reply is some(reply) {
          return edit_at(edit reply, path[1..], action)
        }

        return edit_at(edit held.body, path[1..], action)
      }
      :blank => {}
    }
  }

  act(edit target, action)
}

fn act(edit target: Node, action: Action) {
  match action {
    :clear => target = :blank
    :wrap_in_row => target = :row([:blank, target])
    :wrap_in_table => target = :table(Map.of_pairs([(0, target)]))
    :wrap_in_note => target = :note(Note { rank: 0, body: target, reply: none })
    :grow(n) => match edit target {
      :row(items) => items.insert(min(n, items.size), ranked(n))
      :table(cells) => cells[n] = ranked(n)
      :note(held) => held.reply = ranked(n)
      :blank => {}
    }
    :shrink(n) => match edit target {
      :row(items) => if n < items.size { _ = items.remove(n) }
      :table(cells) => _ = cells.swap_remove(n)
      :note(held) => if n == 0 { held.reply = none } else { held.rank = n }
      :blank => {}
    }
  }
}

fn ranked(rank: Int) -> Node { :note(Note { rank, body: :blank, reply: none }) }

fn snapshots(steps: [Step]) -> List<Node> {
  var current = Node.row([ranked(0), :table(Map.of_pairs([(1, ranked(1))])), :row([ranked(2)])])
  var all: List<Node> = [current]
  for step in steps {
    edit_at(edit current, step.path[..step.depth], step.action)
    all.push(current)
  }

  all
}

fn history(versions: [Node]) -> List<NodePatch?> {
  List.filled_by(versions.size - 1, at => diff(node, versions[at], versions[at + 1]))
}

test "redo and undo go through every snapshot" (steps: List<Step>) {
  versions = snapshots(steps)
  patches = history(versions)
  var current = copy versions[0]
  for at, patch in patches {
    current = apply(node, current, patch)
    expect current == versions[at + 1]
  }

  for at, patch in reverse patches {
    current = apply(node, current, invert(node, patch))
    expect current == versions[at]
  }
}

test "a session's patches squash into one, from either end" (steps: List<Step>) {
  versions = snapshots(steps)
  patches = history(versions)
  var so_far: NodePatch? = none, remaining: NodePatch? = none
  for at, patch in patches {
    so_far = compose(node, so_far, patch)
    expect apply(node, versions[0], so_far) == versions[at + 1]
    expect apply(node, versions[at + 1], invert(node, so_far)) == versions[0]
  }

  for at, patch in reverse patches {
    remaining = compose(node, patch, remaining)
    expect apply(node, versions[at], remaining) == versions[patches.size]
  }
}

test "patches out of order, on other versions, still keep the laws" (steps: [Step; 4]) {
  versions = snapshots(steps)
  patches = history(versions)
  for earlier in patches + patches.map(patch => invert(node, patch)) {
    for later in patches {
      check_composition(node, earlier, later, versions, has_positional_lists: true)
    }
  }
}

test "a patch reports what its inverse does, the other way round" (steps: List<Step>) {
  for patch in history(snapshots(steps)) {
    forward = delta.changes(node, patch).map(change => (change.before, change.after))
    back = delta.changes(node, invert(node, patch)).map(change => (change.after, change.before))
    expect forward == back and forward.is_empty() == (patch is none)
  }
}
