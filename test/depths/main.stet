// Checks README.md's figures for depth, which test/depths.sh passes in. Every level is a record of
// six fields around a variant of six cases. The next level is in the last of each, which takes the
// most stack.

import delta { Answer, Differ, Entries, Items, ItemsById, Job, Leaf, OneOf6, Optional, Record6 }
import delta { Variant6, apply, compose, diff, invert, recursive, report, text }
import json { Json }

type Below<Link> = OneOf6<Text, Text, Text, Text, Text, Link>

data Level<Link> {
  id: Int = 0,
  title: Text = "",
  author: Text = "",
  date: Text = "",
  note: Text = "",
  below: Below<Link>,
}

type Words = Leaf<Text>
type BelowPatch<Link, P> = Variant6<Below<Link>, Words, Words, Words, Words, Words, P>
type LevelPatch<Link, P> = Record6<Leaf<Int>, Words, Words, Words, Words, BelowPatch<Link, P>>

fn level<T, Link, P>(
  take job: Job<T, LevelPatch<Link, P>>,
  unwrap: pure fn(take T) -> Level<Link>,
  wrap: pure fn(take Level<Link>) -> T,
  link: Differ<Link, P>,
) -> Answer<T, LevelPatch<Link, P>> {
  delta.record6(
    job,
    value => {
      Level { id, title, author, date, note, below } = take unwrap(value)
      (id, title, author, date, note, below)
    },
    (id, title, author, date, note, below) => wrap(Level { id, title, author, date, note, below }),
    "id",
    delta.plain,
    "title",
    text,
    "author",
    text,
    "date",
    text,
    "note",
    text,
    "below",
    cases => delta.variant6(
      cases,
      all => all,
      all => all,
      "a",
      text,
      "b",
      text,
      "c",
      text,
      "d",
      text,
      "e",
      text,
      "link",
      link,
    ),
  )
}

type Next = Box<Chain>?
data Chain is Json { level: Level<Next> }
type ChainPatch = distinct Box<LevelPatch<Next, Optional<Chain, ChainPatch>>>

fn chain(take job: Job<Chain, ChainPatch>) -> Answer<Chain, ChainPatch> {
  // allow(may-not-terminate): each call is about a smaller part of a value or a patch.
  recursive(
    job,
    patch => patch.value,
    ChainPatch,
    fields => level(
      fields,
      value => value.level,
      held => Chain { level: held },
      link => delta.convert<Next, Chain?, Optional<Chain, ChainPatch>>(
        link,
        unboxed,
        boxed,
        next => delta.optional(next, chain),
      ),
    ),
  )
}

fn unboxed(take next: Next) -> Chain? { some(take (try take next).value) }
fn boxed(take next: Chain?) -> Next { some(Box.of(try take next)) }

data Table is Json { level: Level<Map<Int, Table>> }
type TablePatch = distinct Box<LevelPatch<Map<Int, Table>, Entries<Int, Table, TablePatch>>>

fn keyed(take job: Job<Table, TablePatch>) -> Answer<Table, TablePatch> {
  // allow(may-not-terminate): each call is about a smaller part of a value or a patch.
  recursive(
    job,
    patch => patch.value,
    TablePatch,
    fields => level(
      fields,
      value => value.level,
      held => Table { level: held },
      link => delta.map(link, (a, b) => a < b, key => "{key}", keyed),
    ),
  )
}

data Row is Json { level: Level<List<Row>> }
type RowPatch = distinct Box<LevelPatch<List<Row>, Items<Row, RowPatch>>>

fn row(take job: Job<Row, RowPatch>) -> Answer<Row, RowPatch> {
  // allow(may-not-terminate): each call is about a smaller part of a value or a patch.
  recursive(
    job,
    patch => patch.value,
    RowPatch,
    fields => level(
      fields,
      value => value.level,
      held => Row { level: held },
      link => delta.list(link, row),
    ),
  )
}

data Roster is Json { level: Level<List<Roster>> }
type RosterPatch = distinct Box<LevelPatch<List<Roster>, ItemsById<Int, Roster, RosterPatch>>>

fn roster(take job: Job<Roster, RosterPatch>) -> Answer<Roster, RosterPatch> {
  // allow(may-not-terminate): each call is about a smaller part of a value or a patch.
  recursive(
    job,
    patch => patch.value,
    RosterPatch,
    fields => level(
      fields,
      value => value.level,
      held => Roster { level: held },
      link => delta.list_by_id(link, item => item.level.id, (a, b) => a < b, id => "{id}", roster),
    ),
  )
}

fn only_entry(take inner: Table) -> Map<Int, Table> {
  var entries = Map<Int, Table>()
  entries[0] = inner
  entries
}

// Makes a value of this many levels, whose deepest holds this text.
type Tower<T> = pure fn(Int, Str) -> T

fn tower<T, Link>(
  depth: Int,
  deepest: Str,
  wrap: pure fn(take Level<Link>) -> T,
  link: pure fn(take T) -> Link,
) -> T {
  var top = wrap(Level { below: :fifth(deepest) })
  for _ in 1..depth { top = wrap(Level { below: :sixth(link(top)) }) }
  top
}

fn operates<T: Copy, P: Copy>(differ: Differ<T, P>, make: Tower<T>, depth: Int) -> Bool {
  (a, b, c, stump) = (make(depth, "a"), make(depth, "b"), make(depth, "c"), make(1, ""))
  first = diff(differ, a, b)
  both = compose(differ, first, diff(differ, b, c))
  removal = compose(differ, first, diff(differ, b, stump))
  addition = diff(differ, stump, c)
  delta.show(differ, apply(differ, a, both)) == delta.show(differ, c)
    and diff(differ, a, apply(differ, c, invert(differ, both))) is none
    and diff(differ, stump, apply(differ, a, removal)) is none
    and report(differ, both).ends_with(`"a" -> "c"`)
    and report(differ, compose(differ, removal, addition)) == report(differ, both)
    and delta.changes(differ, removal).size == 1
    and delta.report_lines(differ, addition).size == 1
    and diff<List<T>, Items<T, P>>(job => delta.list(job, differ), [a], [b, a])
      is some([_, :keep(1)])
    and is_refused(() => { _ = apply(differ, c, first) })
    and is_refused(() => { _ = apply(differ, c, removal) })
    and is_refused(() => { _ = compose(differ, both, first) })
    and is_refused(() => { _ = compose(differ, both, removal) })
    and is_refused(() => { _ = compose(differ, addition, first) })
    and is_refused(() => { _ = compose(differ, addition, removal) })
}

fn is_refused(work: fn() fails delta.Conflict) -> Bool {
  work() catch conflict { return "{conflict}".ends_with(`expected "a", but found "c"`) }
  false
}

data Saved<P: Json> is Json { patch: P? }

// Saves a patch that edits the deepest level, and one that carries every level.
fn saves<T: Copy, P: Json + Copy + Owned>(
  differ: Differ<T, P>,
  make: Tower<T>,
  depth: Int,
) -> Bool {
  after = make(depth, "b")
  for before in [make(depth, "a"), make(1, "")] {
    saved = json.encode_deep(Saved { patch: diff(differ, before, after) })
    patched = apply(differ, before, json.decode<Saved<P>>(saved).patch)
    if diff(differ, patched, after) is not none { return false }
  }

  true
}

type Check = operate | save
type Route = optional | map | list | list_by_id

fn passes<T: Copy, P: Json + Copy + Owned>(
  check: Check,
  depth: Int,
  differ: Differ<T, P>,
  make: Tower<T>,
) -> Bool {
  if check == :operate { operates(differ, make, depth) } else { saves(differ, make, depth) }
}

fn main() -> u8 {
  [check_name, route_name, levels] = Env.args() else panic("give a check, a route and a depth")
  check = Check.from_name("{check_name}") else panic("no such check")
  route = Route.from_name("{route_name}") else panic("no such route")
  depth = levels.to_int() else panic("a depth is a number")
  is_right = match route {
    :optional => passes(
      check,
      depth,
      chain,
      (size, deepest) => tower<Chain, Next>(
        size,
        deepest,
        held => Chain { level: held },
        inner => some(Box.of(inner)),
      ),
    )
    :map => passes(
      check,
      depth,
      keyed,
      (size, deepest) => tower<Table, Map<Int, Table>>(
        size,
        deepest,
        held => Table { level: held },
        only_entry,
      ),
    )
    :list => passes(
      check,
      depth,
      row,
      (size, deepest) => tower<Row, List<Row>>(
        size,
        deepest,
        held => Row { level: held },
        inner => [inner],
      ),
    )
    :list_by_id => passes(
      check,
      depth,
      roster,
      (size, deepest) => tower<Roster, List<Roster>>(
        size,
        deepest,
        held => Roster { level: held },
        inner => [inner],
      ),
    )
  }

  Console.print("{check} by {route} at {depth}: {if is_right { "right" } else { "wrong" }}")
  if is_right { 0 } else { 1 }
}
