import delta { Answer, ItemsById, Job, Leaf, Record3 }
import delta { apply, changes, compose, diff, invert, report, report_lines, show }
import ./agendas { agenda, listed, reorder, tick }
import ./helpers { refusal, refusal_to_compose }
import ./laws { check_laws }
import ./samples { NamesPatch, letters, names }

test "an edit follows its id" {
  patch = diff(agenda, listed([1, 2]), listed([1, 2], done: [1]))
  expect report(agenda, patch) == "~ [#1].done: false -> true"
  expect apply(agenda, listed([3, 2, 1]), patch) == listed([3, 2, 1], done: [1])
  expect refusal(agenda, listed([2, 3]), patch) == "[#1]: expected a value, but found nothing"
  expect refusal(agenda, listed([1, 2, 2]), patch)
    == "[#2]: expected a unique id, but found a repeated id"
}

test "a report has removals, moves, edits and additions in the order of their ids" {
  before = listed([1, 2, 3, 4])
  after = listed([4, 1, 5, 3], done: [4])
  patch = diff(agenda, before, after)
  expect report(agenda, patch).lines() == [
    `- [#2] at 1: {id: 2, title: "b", done: false}`,
    `> [#4]: moved from 3 to 0`,
    `~ [#4].done: false -> true`,
    `+ [#5] at 2: {id: 5, title: "e", done: false}`,
  ]
  expect apply(agenda, before, patch) == after
  expect apply(agenda, after, invert(agenda, patch)) == before

  lines = report_lines(agenda, patch)
  expect lines.map(line => line.placement)
    == [some(:removed(1)), some(:moved(3, 0)), none, some(:added(2))]
  expect lines.map(line => line.change) == changes(agenda, patch)
  expect "{lines[1].change}" == "~ [#4]: at 3 -> moved to 0"
}

test "a move keeps the edits that were made since" {
  patch = reorder([1, 2], [2, 1])
  expect report(agenda, patch) == "> [#2]: moved from 1 to 0"
  expect report(agenda, invert(agenda, patch)) == "> [#2]: moved from 0 to 1"

  var retitled = listed([1, 2])
  retitled[1].title = "z"
  expect apply(agenda, retitled, patch) == retitled.reversed()
  expect refusal(agenda, listed([2, 1]), patch) == "[#1]: expected #1 at 0, but found #2 at 0"
}

test "a move gives both positions, even if they're equal" {
  expect report(agenda, reorder([1, 2, 3], [3, 2, 1]))
    == "> [#2]: moved from 1 to 1\n> [#3]: moved from 2 to 0"
}

test "an addition expects its neighbors, the size, and its id to be absent" {
  patch = reorder([1, 2, 3, 4], [1, 5, 2, 3, 4])
  expect apply(agenda, listed([1, 2, 4, 3]), patch) == listed([1, 5, 2, 4, 3])
  expect refusal(agenda, listed([2, 1, 3, 4]), patch) == "[#1]: expected #1 at 0, but found #2 at 0"
  expect refusal(agenda, listed([1, 3, 2, 4]), patch) == "[#2]: expected #2 at 1, but found #3 at 1"
  expect refusal(agenda, listed([1, 2, 3, 4, 6]), patch) == "expected 4 items, but found 5 items"
  expect refusal(agenda, listed([1, 2, 3, 5]), patch)
    == `[#5]: expected nothing, but found {id: 5, title: "e", done: false}`
}

test "a removal expects the whole item" {
  expect apply(agenda, listed([1, 2], done: [2]), reorder([1, 2], [1])) fails conflict
    and "{conflict}" == "[#2].done: expected false, but found true"
}

test "a composed patch reports each item's net change, and expects all that its steps do" {
  addition = reorder([1, 2], [1, 2, 3])
  expect report(agenda, compose(agenda, addition, tick(3)))
    == `+ [#3] at 2: {id: 3, title: "c", done: true}`

  undone = compose(agenda, addition, invert(agenda, addition))
  expect report(agenda, undone) == ""
  expect apply(agenda, listed([1, 2]), undone) == listed([1, 2])
  expect apply(agenda, listed([4, 2]), undone) == listed([4, 2])
  expect refusal(agenda, listed([3, 2]), undone).starts_with("[#3]: expected nothing")

  back = diff(agenda, listed([2]), listed([2, 1], done: [1]))
  expect report(agenda, compose(agenda, reorder([1, 2], [2]), back))
    == "> [#1]: moved from 0 to 1\n~ [#1].done: false -> true"
  expect report(agenda, compose(agenda, reorder([1, 2], [2, 1]), reorder([2, 1], [1, 2]))) == ""
}

test "a composed patch may report more moves than the diff of its two ends" {
  rota = ["abcdefg", "bcdefga", "cdefgab", "defgabc", "efgabcd"].map(word => letters(word))
  var all: NamesPatch? = none
  for at in 1..rota.size {
    all = compose(names, all, diff(names, rota[at - 1], rota[at]))
  }

  expect report(names, all).lines() == [
    "> [a]: moved from 0 to 3",
    "> [b]: moved from 1 to 4",
    "> [c]: moved from 2 to 5",
    "> [d]: moved from 3 to 6",
  ]
  expect report(names, diff(names, rota[0], rota[4])).lines()
    == ["> [e]: moved from 4 to 0", "> [f]: moved from 5 to 1", "> [g]: moved from 6 to 2"]
}

test "undoing a composed patch reports the same item as moved" {
  both = compose(agenda, reorder([1, 2, 3], [3, 1, 2]), reorder([3, 1, 2], [2, 1, 3]))
  expect report(agenda, both) == "> [#2]: moved from 1 to 0"
  expect report(agenda, invert(agenda, both)) == "> [#2]: moved from 0 to 1"
}

test "a patch that can't follow another names the id" {
  addition = reorder([2, 3, 4], [1, 2, 3, 4])
  expect refusal_to_compose(agenda, addition, reorder([3, 2, 1, 4], [3, 2, 1]))
    == "[#1]: expected #1 at 2, but found #1 at 0"
  expect refusal_to_compose(agenda, addition, reorder([3, 2, 1, 4], [2, 1, 4]))
    == "[#3]: expected #3 at 0, but found #1 at 0"
  expect refusal_to_compose(agenda, addition, reorder([1, 5, 3, 4], [1, 5, 3, 4, 2]))
    == "[#2]: expected nothing, but found #2 at 1"
  expect refusal_to_compose(agenda, reorder([1, 2, 3], [2, 3]), reorder([2, 1], [2, 1, 4]))
    == "[#1]: expected #1 at 1, but found nothing"
  expect refusal_to_compose(agenda, reorder([1, 2], [2]), tick(1))
    == "[#1]: expected a value, but found nothing"
  expect refusal_to_compose(agenda, reorder([1], [1, 2]), tick(3))
    == "[#3]: expected a value, but found nothing"
  expect refusal_to_compose(agenda, tick(3), reorder([1], [1, 2]))
    == "[#3]: expected nothing, but found a value"
  expect refusal_to_compose(agenda, reorder([1], [1, 1]), tick(1))
    == "[#1]: expected a unique id, but found a repeated id"
}

test "two patches that name too many ids don't blame one that may be there" {
  addition = reorder([1, 2], [1, 2, 3])
  ticks = compose(agenda, tick(4), tick(1))
  expect refusal_to_compose(agenda, addition, ticks)
    == "expected at most 3 ids, but found 4 in the two patches"
  expect refusal_to_compose(agenda, ticks, addition)
    == "expected at most 2 ids, but found 3 in the two patches"
}

test "a patch that expects a repeat isn't told that a removed id is there" {
  expect refusal_to_compose(agenda, reorder([1, 2], [2]), reorder([1, 1], []))
    == "[#1]: expected a repeated id, but found no repeat"
}

test "a list that repeats an id is replaced whole" {
  patch = reorder([1], [1, 1])
  one = `{id: 1, title: "a", done: false}`
  expect report(agenda, patch) == "~ [{one}] -> [{one}, {one}]"
  expect show(agenda, listed([1, 1])) == "[{one}, {one}]"
  expect apply(agenda, listed([1]), patch) == listed([1, 1])
  expect apply(agenda, listed([1, 1]), invert(agenda, patch)) == listed([1])
  expect refusal(agenda, listed([1, 2]), patch).starts_with("[#2]: expected nothing")
  expect reorder([1, 1], [1, 1]) is none
}

test "a repeat that a composed patch only passes through isn't reported" {
  both = compose(agenda, reorder([1, 2], [1, 1]), reorder([1, 1], [2, 1]))
  expect report(agenda, both) == "> [#2]: moved from 1 to 0"
}

data Section { id: Int, title: Text = "", sections: List<Section> = [] }

type SectionPatch =
  distinct Box<Record3<Leaf<Int>, Leaf<Text>, ItemsById<Int, Section, SectionPatch>>>

fn section(take job: Job<Section, SectionPatch>) -> Answer<Section, SectionPatch> {
  delta.recursive(
    job,
    patch => patch.value,
    SectionPatch,
    fields => delta.record3(
      fields,
      value => (value.id, value.title, value.sections),
      (id, title, sections) => Section { id, title, sections },
      "id",
      delta.plain,
      "title",
      delta.text,
      "sections",
      sections => delta.list_by_id(
        sections,
        item => item.id,
        (a, b) => a < b,
        id => "#{id}",
        section,
      ),
    ),
  )
}

fn book(title: Str) -> Section {
  birds = Section { id: 2, sections: [Section { id: 7, title }, Section { id: 8, title: "Owl" }] }
  Section { id: 0, sections: [Section { id: 1 }, birds] }
}

fn mirrored(whole: Section) -> Section {
  Section { ..whole, sections: whole.sections.reversed().map(mirrored) }
}

test "an edit follows its ids down a tree" {
  patch = diff(section, book("Owl"), book("Barn owl"))
  expect report(section, patch) == `~ sections[#2].sections[#7].title: "Owl" -> "Barn owl"`
  expect apply(section, mirrored(book("Owl")), patch) == mirrored(book("Barn owl"))
}

test "the order inside a removed item is part of what's expected" {
  patch = diff(section, book("Owl"), Section { id: 0, sections: [Section { id: 1 }] })
  var found = book("Owl")
  found.sections[1].sections.reverse()
  expect apply(section, found, patch) fails conflict
    and "{conflict}" == "sections[#2].sections[#8]: expected #8 at 1, but found #8 at 0"
}

// With so few ids, trees share them and repeat them.
type Few = Int where 0 <= it <= 2
data Shoot { depth: Few, id: Few, is_titled: Bool }

fn grow(edit tree: Section, shoot: Shoot, depth: Int) {
  if depth > 0 and not tree.sections.is_empty() {
    return grow(edit tree.sections[0], shoot, depth - 1)
  }

  tree.sections.push(Section { id: shoot.id, title: if shoot.is_titled { "Owl" } else { "" } })
}

test "trees of lists by id keep the laws" (shoots: [[Shoot; 6]; 3]) {
  trees = shoots.map(all => {
    var tree = Section { id: 0 }
    for shoot in all { grow(edit tree, shoot, shoot.depth) }
    tree
  })

  check_laws(section, trees + [mirrored(trees[0])])
}
