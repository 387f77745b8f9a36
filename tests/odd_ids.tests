// `list_by_id` with unusual items, ids, formats and patches.

import delta { Answer, IdEdits, ItemsById, Job, Leaf, Record2, Record3 }
import delta { apply, diff, invert, list_by_id, plain, report }
import ./agendas { Task, TaskPatch, TasksPatch, agenda, listed, task }
import ./helpers { check_undone_moves }
import ./laws { applied, check_laws, check_patch }
import ./samples { slots }

type WordsPatch = ItemsById<u8, Text, Leaf<Text>>

// A word's id is its first letter. Case is ignored, the formats hide everything, and all ids tie.
fn words(take job: Job<List<Text>, WordsPatch>) -> Answer<List<Text>, WordsPatch> {
  list_by_id(
    job,
    word => word[0].lower_ascii(),
    (_, _) => false,
    _ => "***",
    word => delta.leaf(word, (a, b) => a.equals_no_case_ascii(b), _ => "***"),
  )
}

test "the laws hold with a loose equality, and formats and an ordering that tell nothing apart" {
  values: List<List<Text>> = [
    [],
    ["ant"],
    ["ANT"],
    ["ape", "bee"],
    ["Bee", "ant"],
    ["ant", "ape"],
    ["Ant", "Ape"],
  ]
  check_laws(words, values, normalize: all => all.map(word => word.lower_ascii()))
}

test "reports follow the ordering that's given" {
  patch = diff(agenda, listed([1, 2]), listed([2, 1], done: [1, 2]))
  expect report<List<Task>, TasksPatch>(
    job => list_by_id(job, item => item.id, (a, b) => a > b, id => "task {id}", task),
    patch,
  ).lines()
    == [
      "> [task 2]: moved from 1 to 0",
      "~ [task 2].done: false -> true",
      "~ [task 1].done: false -> true",
    ]
}

test "an item that's set to none isn't reported as removed" {
  expect report(slots, diff(slots, [some(1)], [none])) == "~ [#0]: 1 -> none"
  expect report(slots, diff(slots, [none], [])) == "- [#0] at 0: none"
  check_laws(slots, [[], [none], [some(1)], [some(10), none], [none, none]])
}

type Host = (Int, Int)
type HostsPatch = ItemsById<Int, Host, Record2<Leaf<Int>, Leaf<Int>>>

// A host's id is its alias, or its address if that's 0.
fn host_id(host: Host) -> Int {
  if host.0 == 0 { host.1 } else { host.0 }
}

fn hosts(take job: Job<List<Host>, HostsPatch>) -> Answer<List<Host>, HostsPatch> {
  list_by_id(
    job,
    host_id,
    (a, b) => a < b,
    id => "#{id}",
    host => delta.record2(host, all => all, (a, b) => (a, b), "alias", plain, "address", plain),
  )
}

test "an edit that would change its item's id is refused" {
  patch = diff(hosts, [(7, 7)], [(7, 8)])
  expect apply(hosts, [(0, 7)], patch) fails conflict
    and "{conflict}" == "[#7]: expected #7, but found #8"
}

type WholeHostsPatch = ItemsById<Int, Host, Leaf<Host>>

fn whole_hosts(take job: Job<List<Host>, WholeHostsPatch>) -> Answer<List<Host>, WholeHostsPatch> {
  list_by_id(job, host_id, (a, b) => a < b, id => "#{id}", plain)
}

test "if an id's fields are one leaf, an edit and its undoing refuse what they would in turn" {
  patch = diff(whole_hosts, [(7, 7)], [(7, 8)])
  both = delta.compose(whole_hosts, patch, invert(whole_hosts, patch))
  expect applied(whole_hosts, [(0, 7)], both) is none
  check_laws(whole_hosts, [[], [(7, 7)], [(7, 8)], [(0, 7)], [(0, 8)], [(0, 8), (7, 7)]])
}

type Id = Int where 1 <= it <= 2
type OrderStep = skip | keep | insert(Id) | remove(Id) | change(Id, Id)
type Content = untouched | absent | added(Id) | removed(Id) | renumbered(Id, Id)

fn handwritten_patch(steps: List<OrderStep>?, contents: [Content; 2], most: Int = 3) -> TasksPatch {
  var edits = IdEdits<Int, Task, TaskPatch> { order: none, items: Map() }
  if steps is some(all) {
    edits.order = all.first_items(most).map(step => match step {
      :skip => :keep(0)
      :keep => :keep(1)
      :insert(id) => :insert(id)
      :remove(id) => :remove(id)
      :change(before, after) => :change(Leaf<Int> { before, after })
    })
  }

  for at, content in contents {
    edits.items[at + 1] = match content {
      :untouched => continue
      :absent => :absent
      :added(id) => :added(listed([id])[0])
      :removed(id) => :removed(listed([id])[0])
      :renumbered(before, after) => :changed((Leaf<Int> { before, after }, none, none))
    }
  }

  :changed(edits)
}

test "a patch that no diff would make is refused, or else is reported and can be undone" (
  steps: List<OrderStep>?,
  contents: [Content; 2],
) {
  lists = [listed([]), listed([1]), listed([2]), listed([1, 2]), listed([2, 1]), listed([3, 1])]
  patch = handwritten_patch(steps, contents)
  check_patch(agenda, patch, lists)
}

test "the inverse of a patch that no diff would make moves the same items" (
  scripts: [[OrderStep; 8]; 20],
) {
  for steps in scripts {
    check_undone_moves(agenda, handwritten_patch(copy steps[..], [:untouched; 2], most: 8))
  }
}

test "a patch whose halves disagree neither loses an item nor makes one up" {
  expect apply(
    agenda,
    listed([1]),
    handwritten_patch([:remove(1)], [:untouched, :untouched]),
  ) fails conflict and "{conflict}" == "[#1]: expected nothing, but found a value"
  expect apply(
    agenda,
    listed([1]),
    handwritten_patch([:keep, :insert(1)], [:untouched, :untouched]),
  ) fails conflict and "{conflict}" == "[#1]: expected a value, but found nothing"
}
