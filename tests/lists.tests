import delta { Answer, Conflict, Items, Job, Leaf, Record2 }
import delta { apply, compose, diff, invert, list, plain, record2, recursive, report, show }
import ./laws { applied, check_composition, check_laws }
import ./samples { ports, web }

type Numbers = List<Int>
type NumbersPatch = Items<Int, Leaf<Int>>

fn numbers(take job: Job<Numbers, NumbersPatch>) -> Answer<Numbers, NumbersPatch> {
  list(job, plain)
}

fn step(before: Numbers, after: Numbers) -> NumbersPatch? { diff(numbers, before, after) }

test "a run of items is added or removed without touching the rest" {
  expect step([1, 2, 3], [1, 8, 9, 2, 3]) == [:keep(1), :insert(8), :insert(9), :keep(2)]
  expect report(numbers, step([1, 2, 3], [1, 8, 9, 2, 3])) == "+ [1]: 8\n+ [2]: 9"
  expect report(numbers, step([1, 2, 3], [3])) == "- [0]: 1\n- [1]: 2"
  expect report(numbers, step([1, 2, 3], [1, 5, 3, 4])) == "~ [1]: 2 -> 5\n+ [3]: 4"
  expect show(numbers, [1, 2]) == "[1, 2]"
}

test "a removed item is reported at its old position, and any other at its new one" {
  both = compose(numbers, step([1, 2, 3], [0, 1, 2, 3]), step([0, 1, 2, 3], [0, 1, 2, 4, 5]))
  expect report(numbers, both) == "+ [0]: 0\n~ [3]: 3 -> 4\n+ [4]: 5"
  expect report(numbers, invert(numbers, both)) == "- [0]: 0\n~ [2]: 4 -> 3\n- [4]: 5"
}

test "a list of another size, or another item, is a conflict" {
  patch = step([1, 2], [1])
  expect apply(numbers, [1], patch) fails conflict
    and "{conflict}" == "expected 2 items, but found 1 item"
  expect apply(numbers, [1, 3], patch) fails conflict
    and "{conflict}" == "[1]: expected 2, but found 3"
  expect compose(numbers, patch, patch) fails Conflict { expected: some("2 items"), .. }
  expect compose(numbers, step([1, 5], [1, 6]), patch) fails conflict
    and "{conflict}" == "[1]: expected 2, but found 6"
}

test "a whole positional list that's replaced is reported by its items" {
  removal = diff(ports, web([80, 443, 8080]), Map())
  expect report(ports, compose(ports, removal, diff(ports, Map(), web([80, 8080]))))
    == `- ["web"][1]: 443`
}

test "a patch and its inverse report nothing" (before: Numbers, after: Numbers) {
  patch = step(before, after)
  expect report(numbers, compose(numbers, patch, invert(numbers, patch))) == ""
}

test "a composed patch that shifts items may fit the list that it has made" {
  shifted = compose(numbers, step([2, 1, 1], [1, 1]), step([1, 1], [2, 1, 9]))
  expect apply(numbers, [2, 1, 1], shifted) == [2, 1, 9]
  expect apply(numbers, [2, 1, 9], shifted) == [2, 9, 9]
}

test "runs too long for one count compose and are reported" {
  most = u32.max_value()
  long: NumbersPatch = [:keep(most), :keep(most), :change(Leaf { before: 1, after: 1 })]
  longer: NumbersPatch = [:keep(1), :keep(most), :keep(most), :insert(7)]
  expect report(numbers, compose(numbers, long, longer)) == "+ [8589934591]: 7"
  expect apply(numbers, [], long) fails Conflict { found: some("0 items"), .. }
}

// Every list of up to `size` items that are each 1 or 2.
fn all_lists(size: Int) -> List<Numbers> {
  if size == 0 { return [[]] }
  [Numbers()] + all_lists(size - 1).flat_map(rest => [[1] + rest, [2] + rest])
}

test "lists keep the laws" {
  check_laws(numbers, all_lists(3), has_positional_lists: true)
}

type Small = Int where 1 <= it <= 2
type ScriptStep = skip | keep_one | keep_two | insert(Small) | remove(Small) | change(Small, Small)

fn script(steps: [ScriptStep]) -> NumbersPatch {
  steps.first_items(4).map(written => match written {
    :skip => :keep(0)
    :keep_one => :keep(1)
    :keep_two => :keep(2)
    :insert(n) => :insert(n)
    :remove(n) => :remove(n)
    :change(before, after) => :change(Leaf<Int> { before, after })
  })
}

test "list patches that no diff would make keep the laws" (
  earlier: List<ScriptStep>,
  later: List<ScriptStep>,
) {
  check_composition(
    numbers,
    script(earlier),
    script(later),
    all_lists(4),
    has_positional_lists: true,
  )
}

test "a conflict's position counts every item before it, and none that the patch inserts" {
  kept = each(0..5)
  lead: NumbersPatch = [:insert(7), :keep(u32(kept)), :remove(1), :keep(2), :insert(7)]
  wrong: NumbersPatch = [each(:remove(2), :change(Leaf { before: 2, after: 3 }))]
  ones = List.filled(kept + 4, 1)
  conflict = Conflict { path: [:index(kept + 3)], expected: "2", found: "1" }
  expect apply(numbers, ones, lead + wrong) fails refusal and refusal == conflict

  // In a composition, it's a position in the list that lies between the two patches.
  earlier = each(step([], ones), step(List.filled(kept + 6, 5), ones))
  expect compose(numbers, earlier, lead + wrong) fails refusal and refusal == conflict
}

type Outcome = patched(Numbers) | wrong_size | wrong_item(position: Int)

// Follows a script by hand, an item at a time.
fn by_hand(items: Numbers, edits: NumbersPatch) -> Outcome {
  var patched = Numbers(), at = 0, first_wrong: Int? = none
  for written in edits {
    match written {
      :keep(count) => for _ in 0..count {
        patched.push(items.get(at) else return :wrong_size)
        at += 1
      }
      :insert(item) => patched.push(item)
      :remove(item) => {
        if items.get(at) != item { first_wrong = first_wrong else at }
        at += 1
      }
      :change(change) => {
        if items.get(at) != change.before { first_wrong = first_wrong else at }
        patched.push(change.after)
        at += 1
      }
    }
  }

  if at != items.size { return :wrong_size }
  if first_wrong is some(position) { :wrong_item(position) } else { :patched(patched) }
}

test "a script does what it would by hand, or is refused at the same item" (
  steps: [ScriptStep; 4],
) {
  edits = script(steps)
  for items in all_lists(6) {
    outcome: Outcome = :patched(apply(numbers, items, edits)) catch conflict {
      if conflict.path is [:index(position)] { :wrong_item(position) } else { :wrong_size }
    }

    expect outcome == by_hand(items, edits)
  }
}

data Tree { label: Int, children: List<Tree> }
type TreePatch = distinct Box<Record2<Leaf<Int>, Items<Tree, TreePatch>>>

fn tree(take job: Job<Tree, TreePatch>) -> Answer<Tree, TreePatch> {
  recursive(
    job,
    patch => patch.value,
    TreePatch,
    node => record2(
      node,
      value => (value.label, value.children),
      (label, children) => Tree { label, children },
      "label",
      plain,
      "children",
      children => list(children, tree),
    ),
  )
}

test "any trees keep the laws" (a: Tree, b: Tree, c: Tree) {
  check_laws(tree, [a, b, c], has_positional_lists: true)
}

test "a tree whose every list changes size doesn't take exponential time" {
  leaf = Tree { label: 0, children: [] }
  var before = leaf, after = Tree { label: 1, children: [] }
  for _ in 0..60 {
    before = Tree { label: 0, children: [before] }
    after = Tree { label: 0, children: [leaf, after] }
  }

  expect applied(tree, before, diff(tree, before, after)) == after
}

// Levels of two children and of one take turns, as a menu's lists and their items do.
fn menu(levels: Int) -> Tree {
  var built = Tree { label: 0, children: [] }
  for _ in 0..levels {
    item = Tree { label: 1, children: [built] }
    built = Tree { label: 0, children: [item, item] }
  }

  built
}

test "putting a tree under a new root doesn't pair every node with every other" {
  before = menu(14)
  after = Tree { label: 1, children: [before] }
  expect applied(tree, before, diff(tree, before, after)) == after
}
