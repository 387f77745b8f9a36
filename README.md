# delta

delta is a Stet package that finds the difference between two of your own values, as a typed *patch*.
You can print a patch as a readable report, apply it, undo it, or combine it with the next one. An
editor could keep its undo history this way, and a deployment tool could preview a change.

You write one function for each of your types, its *differ*, out of the package's combinators for
records, variants, maps, lists and recursive types. A patch that finds something other than it expects
is refused whole. That applying, undoing and combining work is proved for many of the combinators, and
is tested for the rest, as [the last section](#whats-proved-and-whats-tested) explains.

## Getting started
In an empty folder, create a program and add this package to it. Replace `PATH/TO/delta` with the
folder that holds this README.md.

```sh
stet new . tool empty --name servers
stet add PATH/TO/delta you/delta
```

Replace src/main.stet with this:

```stet
import you/delta { Answer, Job, Leaf, Record2 }

data Server { host: Text, port: Int }

// A patch's type has the same shape as its differ.
type ServerPatch = Record2<Leaf<Text>, Leaf<Int>>

fn server(take job: Job<Server, ServerPatch>) -> Answer<Server, ServerPatch> {
  delta.record2(
    job,
    value => (value.host, value.port),  // Takes it apart.
    (host, port) => Server { host, port },  // Rebuilds it.
    "host",
    delta.text,
    "port",
    delta.plain,
  )
}

fn main() {
  before = Server { host: "a.example", port: 80 }
  patch = delta.diff(server, before, Server { host: "a.example", port: 443 })
  Console.print(delta.report(server, patch))

  after = delta.apply(server, before, patch)
  restored = delta.apply(server, after, delta.invert(server, patch))
  Console.print(delta.show(server, restored))

  // The port has already changed, so the same patch is now refused.
  _ = delta.apply(server, after, patch) catch conflict {
    Console.print("{conflict}")
    return
  }
}
```

Then run it:

```sh
stet run
```

It prints the report, the restored value and the conflict:

```text
~ port: 80 -> 443
{host: "a.example", port: 80}
port: expected 80, but found 443
```

[demo/main.stet](demo/main.stet) previews a deployment, keeps an editor's undo history and reorders
a firewall's rules, with a variant, a map, both kinds of list and a recursive type.
Run it from this package's folder with `stet run demo/main.stet`.

## Operations
Each operation takes the differ first. A patch is a `P?`, where none changes nothing. It's plain data, which
you can compare, match on, or save in a record that `is Json`, with [two limits](#saving-patches).

| Call | Returns |
|-|-|
| `diff(differ, before, after)` | The patch from one to the other, or none if they're the same |
| `apply(differ, value, patch)` | The patched value. On unexpected content it fails with a `Conflict`, and your value is as it was |
| `invert(differ, patch)` | The patch that undoes it |
| `compose(differ, earlier, later)` | One patch for both. It fails with a `Conflict` if `later` can't follow `earlier` |
| `report(differ, patch)` | A line for each change, marked `+`, `-`, `~` or, for a move, `>` |
| `changes(differ, patch)` | The same as a list of `Change { path, before, after }`, for a layout of your own |
| `report_lines(differ, patch)` | The same as a list of `Line { change, placement }`, which adds the positions in a [list by id](#lists-whose-items-have-ids) |
| `show(differ, value)` | A value as a report would write it |

Whatever your formats write, `report`, `show` and a printed `Line`, `Change` or `Conflict` escape
line breaks, other control characters and direction marks. Their fields aren't escaped.

A patch carries what it replaces or removes, and expects to find that. It expects nothing of the
fields and keys that it leaves alone. A positional list's patch also expects the list's size, and a
count's expects only a count that it can change.

## Combinators
Each combinator takes the job first. Where one needs a differ, pass a function's name, or a closure such as
`part => delta.list(part, server)`.

| For | Combinator, after the job | Patch type |
|-|-|-|
| Any leaf | `leaf(equal, format)` | `Leaf<T>` |
| Common leaves | `plain` (Int, Bool, simple variants), `text`, `float` | `Leaf<T>` |
| An Int that goes up and down by an [amount](#counts) | `count` | `Count` |
| A record | `record2(apart, rebuild, name, differ, name, differ)`, up to `record6` | `Record2<P1, P2>` |
| A record of one field | `record1(apart, rebuild, name, differ)` | The field's |
| A variant | `variant2(apart, rebuild, name, differ, name, differ)`, up to `variant6` | `Variant2<T, P1, P2>` |
| A case that holds nothing | `empty` | `Empty` |
| An optional | `optional(differ)` | `Optional<T, P>` |
| A Map | `map(comes_before, format_key, differ)`, or `text_map(differ)` | `Entries<K, V, P>` |
| A List | `list(differ)` | `Items<T, P>` |
| A List whose items have ids | `list_by_id(id_of, comes_before, format_id, differ)` | `ItemsById<K, T, P>` |
| A recursive type | `recursive(patch => patch.value, MyPatch, differ)` | `type MyPatch = distinct Box<…>` |
| Anything that converts to one of those | `convert(apart, rebuild, differ)` | The differ's |
| A patch type of your own | `convert_patch(unwrap, wrap, differ)` | Yours |

- **Your functions have to be faithful.** `equal` is an equivalence, and `apart` and `rebuild` undo
  each other for any parts. Formatting and key order only affect what's shown, and where new keys go.
- **If a rule ties a record's fields together,** such as `start <= end`, make the record a leaf.
  Patched a field at a time, it could be rebuilt from fields that break the rule.
- **A variant** comes apart into a `OneOf2` to `OneOf6`. Write that type on `rebuild`'s parameter,
  as the demo does.
- **For more than six fields or cases,** group some in a tuple or a OneOf, and name the group `""`.
  They're then reported as if they weren't grouped.
- **`list` diffs by position.** One run of added or removed items is found anywhere, but other
  shifts show as changes to each item. If items have ids, use `list_by_id`.

## Counts
Use `delta.count` in place of `delta.plain` for an Int such as a stock level. Two tills each see 10
bolts, and one sells 3 and the other 2. Both patches apply, in either order, and the stock ends at 5:
```text
~ stock: n -> n - 3
~ stock: n -> n - 2
```
- **The patch adds its amount to whatever count it finds.** Applied twice, it counts twice.
- **It's refused** by a negative count, or one that it would take below zero or past the largest Int.
  The conflict reads `stock: expected at least 3, but found 2`.
- **Composing adds the amounts,** and still refuses what either step would. Taking 3 and then adding 5
  is reported as `n -> n + 2`, but needs at least 3. If no count could take both, composing fails.
- **The diff to or from a negative number is an ordinary replacement,** such as `~ stock: 2 -> -1`.
- **A whole value's counts are exact.** Removing an item with 10 is refused if it has 7. Removing it
  and adding it again with 7 is reported as `10 -> 7`.
- **In a positional `list`, a count belongs to its position.** After a reorder or a shift, a sale can
  land on another part with no conflict. So follow such items by id, or by key in a map.
- **Nothing keeps a rule that ties two counts,** such as `reserved <= stock`. Two patches that each
  reserve 8 of 10 both apply.
- **A patch can make any count,** so your `rebuild` has to accept one up to the largest Int.
- **The patch** is `:replaced(before, after)` or `:changed(adjustment)`, whose amount is
  `after - before`. A diff keeps the two counts, so patches of the same amount needn't be `==`.

## Lists whose items have ids
```stet fragment
fn agenda(take job: Job<List<Task>, AgendaPatch>) -> Answer<List<Task>, AgendaPatch> {
  delta.list_by_id(job, item => item.id, (a, b) => a < b, id => "#{id}", task)
}
```
Here `AgendaPatch` is `ItemsById<Int, Task, TaskPatch>`. Order is part of the value, and as few items
as possible count as moved. From tasks [1, 2, 3, 4] to [4, 1, 5, 3] with task 4 done, the report is:
```text
- [#2] at 1: {id: 2, title: "b", done: false}
> [#4]: moved from 3 to 0
~ [#4].done: false -> true
+ [#5] at 2: {id: 5, title: "e", done: false}
```
- **An edit follows its id.** A patch that only edits applies whatever the list's order, size and
  other items. A move carries no content, and keeps any edits made since.
- **Only a diff has the fewest moves.** A composed patch may report more. Any patch's inverse reports
  the same items as moved, with their positions swapped. For a value that's replaced whole, that needs
  an ordering or a format that tells the ids apart.
- **A patch that adds, removes or moves** also expects the list's size, and these ids at their old
  positions: each that it removes or moves, and the staying ones beside where items leave or arrive.
  An addition expects its id to be absent, and a removal expects the whole item.
- **If either list repeats an id,** the patch replaces the list whole. Any other patch refuses a list
  that repeats an id.
- **For a layout of your own,** use `report_lines`. A line's `placement` is `:added(at)`,
  `:removed(at)`, `:moved(from, to)`, or none for an edit. `changes` leaves the placement out. So it
  has no position for an addition or a removal, and gives a move only as text, from `at 3` to
  `moved to 0`.
- **Items that are the same must have the same id.** Ids are told apart by `==`, and the ordering only
  affects reports.
- **If a field can change while an id that's worked out from it stays the same, diff all of that id's
  fields as one leaf,** and not with `count`. An example is a name that falls back on an address.
  Otherwise an edit that kept one item's id could change another's, and a composed patch could accept
  what its steps refuse.
- **An edit that would change its item's id is refused.** So is a patch, written by hand, whose order
  and items disagree. A composed patch is only checked for these two at its end.

## Saving patches
A patch carries values, so their types have to be ones that JSON can hold. And JSON has only one
null, so the compiler refuses to save a patch in which one optional lies directly inside another.
That's the patch of `optional` around `optional`, and of a map whose values are optional, such as
`Map<Text, Int?>`, which has to tell a missing key from a none. The same goes for any value that can
be written as null, such as a `json.Tree`. To save one, put the inner value in a record, as
[tests/saving.tests](tests/saving.tests) does. A `List<Int?>` of either kind, or an optional field,
needs nothing of the kind.

Save a recursive type's patch with `json.encode_deep`. That fails with `TooDeep` if the patch reaches
[too far](#depth) into its value.

**A saved patch depends on the order and the combinators of a differ's fields and cases.** If you
reorder them, it can silently change the wrong one. If you change a combinator, it may not load.

## Cost
- **Applying even one edit** costs as much as the whole list or map that it's in.
- **The operations take their arguments,** so one that you still use is copied once. In a recursive
  variant, write `match take` in `apart` and `rebuild`, so that each level isn't copied too.
- **Diffing a list whose size has changed** copies the items that it compares at the end. So if every
  list down one branch of a tree changes size, that can take the tree's size times its depth. Diffing a
  list by id that repeats an id copies both lists to compare them.
- **Composing a long run of edits to a list by id is quick,** even if a few items come, go or move among
  them. 100,000 sales take well under a second in an optimized program.
- **A long run of additions, removals or moves is slow.** Each costs as much as all that's been composed
  so far, and each edit can cost as much as all the additions, removals and moves so far. So the run
  takes the square of its length, which is about 1 s for 5,000 additions. To avoid that, compose
  neighboring patches in pairs, then pairs of those, and so on.

## Depth
These figures hold with a six-field record and a six-case variant at every level, whether the levels
are joined by an optional, a map or either kind of list. [test/depths.sh](test/depths.sh) checks them.

| For | Levels |
|-|-:|
| Every operation and refusal, in an optimized program | 1,000 |
| The same under `stet run` or `stet test` | 200 |
| Saving and loading a patch as JSON | 40 |

- **A differ recurses as deep as its value, and panics if the stack runs out.** A level takes more of it
  for each combinator on the way to the next, for each field or case before the one that leads there,
  and for larger values and patches, apart from what they keep on the heap. The figures are for small
  fields, such as texts and numbers, and a program's usual stack of 64 MiB, which `--stack` sets. Code
  that's called from another language has much less.
- **Saving fails with `TooDeep` past about 256 nested records and variants,** however wide they are.
  A patch uses one of those for each optional, map or `list` that it goes through, two for each variant
  and three for each `list_by_id`. A value that it carries, or a patch type of your own, adds its own.

So simpler levels go deeper than the figures, and levels that each have several records or variants,
one inside another, may not go as deep.

## What's proved, and what's tested
[laws.stet](laws.stet) states four laws. "The same" means by your equality, which may be as loose as one
that ignores case, and the laws hold however little your formats show.
1. Only values that are the same have no diff, and a diff applied to the first gives the second.
   The quick comparison that lists make of their items never takes different ones to be the same.
2. A patch treats values that are the same alike.
3. An inverse undoes its patch.
4. A composed patch gives the same result or refusal as its two patches in turn.

The proofs cover any value and any patch, even one that no diff would make. Those of the laws are about
calls that return, and assume that your functions are faithful and that the parts' differs keep the laws.

| Combinator | The four laws | Never panicking |
|-|-|-|
| `leaf`, `count`, `empty`, `record1`, `record2`, `optional`, `variant2`, `convert_patch` | Proved | Proved |
| `plain`, `text`, `float`, `record3`, `convert`, `recursive` | Proved | Only tested |
| `list` | Proved, if the items' differ returns from every call | Proved, up to 2^31 edits in a patch |
| `map`, `text_map` | Proved of the step that patches by key, with any ordering | Proved of that step |
| `record4` to `record6` | Proved of the step that adds a field | Only tested |
| `variant3` to `variant6` | Proved of the step that adds a case, apart from law 1's quick comparison | Only tested |
| `list_by_id` | Only tested | Only tested |

**These are proved too,** for calls that return, in [proved.stet](proved.stet) and proofs/:
- With a differ that keeps the laws, no patch takes two different values to the same one, so none loses
  content that its inverse couldn't bring back. A `leaf` or `plain` patch accepts just what it replaces.
- Wherever the laws are proved, every diff has a report that isn't empty, if its parts' diffs do.
- A count's diff adds the difference to every count that stays in range, and refuses any other number.
  If either end is negative, it replaces just the number that it was made from. Any amount, even one
  that's composed or loaded, changes a count by exactly that much or is refused, and never leaves it
  negative.
- In a list by id that isn't replaced whole, each item of the result is as it was, or is what the change
  for its own id made. A diff names the items on either side of each place where one leaves or arrives.
  The search for a repeated id finds one just if there is one.

**The proofs stop here:**
- Each covers one combinator or step, with one type for the parts, and Ints for keys, all formatted
  alike. The code is the same for every type. Nothing proves that a differ ends, or fits in the stack.
- That a combinator or an operation never panics assumes that your functions return, and that the parts'
  differs answer their jobs and report their diffs, as each of those combinators is proved to.
- Some rules are checked on every call instead. `apply` refuses an edit that changes its item's id. A
  differ panics if it returns the answer to another job, or if its functions disagree about whether two
  values differ and so leave a conflict with nothing to name.

**These are only tested,** mostly against slow models and on generated editing sessions:
- Whole differs, recursive or not, and the code that calls a proved step.
- That a diff applies to values other than the one that it was made from, as with edits to different
  fields or keys, or two tills' sales of a count inside a record, a list or a map. That a patch leaves
  alone what it doesn't mention, and that a refusal leaves your value alone.
- What a report says, that it keeps to a line for each change, and that a composed or inverted patch has
  one. A conflict's path and wording. That a list's unchanged end is found, and the order of a map's keys.
- The rest of `list_by_id`, including that no item goes missing, that an added or moved item lands between
  its neighbors, that a repeated id is refused, and that an inverse reports the same moves.
- Saving patches as JSON, and time, memory and depth.

To check all of this, run `stet prove` and `stet test --scripts` in this package's folder.
