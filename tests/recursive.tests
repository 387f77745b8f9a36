import delta { Answer, Entries, Job, Leaf, OneOf2, OneOf3, Record2, Variant2, Variant3 }
import delta { apply, compose, diff, plain, record2, recursive, report, text, text_map }
import delta { variant2, variant3 }
import json { Json }
import ./laws { applied, check_laws }

type Expr = number(Int) | negated(Expr) | sum(Expr, Expr)
type ExprPatch = distinct Box<Variant3<Expr, Leaf<Int>, ExprPatch, Record2<ExprPatch, ExprPatch>>>

fn expr(take job: Job<Expr, ExprPatch>) -> Answer<Expr, ExprPatch> {
  recursive(
    job,
    patch => patch.value,
    ExprPatch,
    node => variant3(
      node,
      value => match take value {
        :number(n) => :first(n)
        :negated(inner) => :second(inner)
        :sum(left, right) => :third((left, right))
      },
      (take held: OneOf3<Int, Expr, (Expr, Expr)>) => match take held {
        :first(n) => :number(n)
        :second(inner) => :negated(inner)
        :third((left, right)) => :sum(left, right)
      },
      "number",
      plain,
      "negated",
      expr,
      "sum",
      terms => record2(terms, both => both, (a, b) => (a, b), "left", expr, "right", expr),
    ),
  )
}

test "a change deep in a tree is reported where it is" {
  before = Expr.sum(:negated(:number(1)), :number(2))
  after = Expr.sum(:negated(:number(7)), :sum(:number(2), :number(3)))
  expect report(expr, diff(expr, before, after)) == """
    ~ sum.left.negated.number: 1 -> 7
    ~ sum.right: number(2) -> sum \{left: number(2), right: number(3)}
    """
}

test "patches to different branches compose and apply in either order" {
  start = Expr.sum(:number(1), :number(2))
  left = diff(expr, start, :sum(:negated(:number(1)), :number(2)))
  right = diff(expr, start, :sum(:number(1), :number(5)))
  expect compose(expr, left, right) == compose(expr, right, left)
  expect apply(expr, start, compose(expr, left, right)) == :sum(:negated(:number(1)), :number(5))
}

test "expressions keep the laws" {
  one = Expr.number(1)
  two = Expr.number(2)
  check_laws(expr, [
    one,
    two,
    :negated(one),
    :negated(two),
    :negated(:negated(one)),
    :sum(one, one),
    :sum(two, one),
    :sum(one, :negated(one)),
    :sum(two, :negated(two)),
  ])
}

test "any expressions keep the laws" (a: Expr, b: Expr, c: Expr) { check_laws(expr, [a, b, c]) }

// These two contain each other, by way of a map.
data Folder { owner: Text, entries: Map<Text, Entry> }
type Entry = file(Int) | folder(Folder)

type FolderPatch = distinct Box<Record2<Leaf<Text>, Entries<Text, Entry, EntryPatch>>>
type EntryPatch = Variant2<Entry, Leaf<Int>, FolderPatch>

fn folder(take job: Job<Folder, FolderPatch>) -> Answer<Folder, FolderPatch> {
  recursive(
    job,
    patch => patch.value,
    FolderPatch,
    fields => record2(
      fields,
      value => (value.owner, value.entries),
      (owner, entries) => Folder { owner, entries },
      "owner",
      text,
      "entries",
      entries => text_map(entries, entry),
    ),
  )
}

fn entry(take job: Job<Entry, EntryPatch>) -> Answer<Entry, EntryPatch> {
  variant2(
    job,
    value => match take value {
      :file(size) => :first(size)
      :folder(inner) => :second(inner)
    },
    (take held: OneOf2<Int, Folder>) => match take held {
      :first(size) => :file(size)
      :second(inner) => :folder(inner)
    },
    "file",
    plain,
    "folder",
    folder,
  )
}

fn holding(name: Str, take item: Entry) -> Folder {
  Folder { owner: "ann", entries: Map.of_pairs([(Text(name), item)]) }
}

test "two types can contain each other" {
  before = holding("src", :folder(holding("a", :file(1))))
  after = holding("src", :folder(holding("b", :file(1))))
  expect report(folder, diff(folder, before, after)) == """
    - entries["src"].folder.entries["a"]: file(1)
    + entries["src"].folder.entries["b"]: file(1)
    """
}

test "any folders keep the laws" (a: Folder, b: Folder, c: Folder) { check_laws(folder, [a, b, c]) }

data Saved is Json { exprs: ExprPatch?, folders: FolderPatch? }

test "a patch is plain data, which can be saved" (a: Expr, b: Expr, c: Folder, d: Folder) {
  saved = Saved { exprs: diff(expr, a, b), folders: diff(folder, c, d) }
  loaded = json.decode<Saved>(json.encode_deep(saved))
  expect loaded == saved
  expect applied(expr, a, loaded.exprs) == b and applied(folder, c, loaded.folders) == d
}

fn negated(times: Int, number: Int) -> Expr {
  var built = Expr.number(number)
  for _ in 0..times { built = :negated(built) }
  built
}

test "a deep patch reads back, and one that's too deep isn't written" {
  saved = Saved { exprs: diff(expr, negated(100, 1), negated(100, 2)), folders: none }
  expect json.decode<Saved>(json.encode_deep(saved)) == saved

  deeper = Saved { exprs: diff(expr, negated(600, 1), negated(600, 2)), folders: none }
  expect json.encode_deep(deeper) fails TooDeep {}
}
