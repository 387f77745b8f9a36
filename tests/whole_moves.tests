// A patch that replaces a whole value reports the same items as moved that its inverse does,
// whichever combinators lie between the replacement and the list.

import delta { Answer, Differ, Empty, Entries, Items, ItemsById, Job, Leaf, OneOf3, Optional }
import delta { Record3, Variant3, compose, diff, empty, invert, list_by_id, plain, report }
import ./helpers { arrangements, moves }
import ./samples { Names, NamesPatch, letters, names }

type Ids = List<Int>
type IdsPatch = ItemsById<Int, Int, Leaf<Int>>

fn ids(take job: Job<Ids, IdsPatch>) -> Answer<Ids, IdsPatch> {
  list_by_id(job, id => id, (a, b) => a < b, id => "#{id}", plain)
}

// Goes between each two orders of four ids by way of `detour`, which has neither.
fn check_replacements<T: Copy, P: Copy>(
  differ: Differ<T, P>,
  detour: T,
  holding: pure fn(Ids) -> T,
) {
  orders = arrangements([1, 2, 3, 4], 4).filter(order => order.size == 4)
  for before in orders {
    for after in orders {
      both =
        compose(differ, diff(differ, holding(before), detour), diff(differ, detour, holding(after)))
      forward = moves(differ, both)
      backward = moves(differ, invert(differ, both))
      expect forward.size == moves(ids, diff(ids, before, after)).size
      expect backward.sorted() == forward.map(((id, from, to)) => (id, to, from)).sorted()
    }
  }
}

test "a list that's replaced by way of a repeated id moves the same items as its undoing" {
  check_replacements(ids, [1, 1], order => order)
}

type Ordering = descending | with_equals | in_pairs | all_tied

fn Ordering.puts_first(self, a: Int, b: Int) -> Bool {
  match self {
    :descending => a > b
    :with_equals => a <= b
    :in_pairs => a / 2 <= b / 2
    :all_tied => false
  }
}

test "a replaced list moves the same items as its undoing, whatever the ordering of its ids" {
  ordering = each(Ordering.all)
  check_replacements<Ids, IdsPatch>(
    job => list_by_id(job, id => id, (a, b) => ordering.puts_first(a, b), id => "#{id}", plain),
    [1, 1],
    order => order,
  )
}

type Rows = List<Ids>
type RowsPatch = Items<Ids, IdsPatch>

fn rows(take job: Job<Rows, RowsPatch>) -> Answer<Rows, RowsPatch> { delta.list(job, ids) }

test "a replaced item of a positional list moves the same ids as its undoing" {
  check_replacements(rows, [], order => [order])
}

type Page = (Int, Int, Rows?)
type PagePatch = Record3<Leaf<Int>, Leaf<Int>, Optional<Rows, RowsPatch>>
type PagesPatch = ItemsById<Int, Page, PagePatch>

fn page(take job: Job<Page, PagePatch>) -> Answer<Page, PagePatch> {
  delta.record3(
    job,
    all => all,
    (a, b, c) => (a, b, c),
    "id",
    plain,
    "size",
    plain,
    "rows",
    held => delta.optional(held, rows),
  )
}

fn pages(take job: Job<List<Page>, PagesPatch>) -> Answer<List<Page>, PagesPatch> {
  list_by_id(job, item => item.0, (a, b) => a < b, id => "{id}", page)
}

fn page_of(order: Ids) -> Page { (0, 0, some([order])) }

test "a replaced optional, or item of a list by id, moves the same ids as its undoing" {
  check_replacements(page, (0, 0, none), page_of)
  check_replacements(pages, [], order => [page_of(order)])
}

type Book = OneOf3<(), (), List<Page>>
type BookPatch = Variant3<Book, Empty, Empty, PagesPatch>

fn book(take job: Job<Book, BookPatch>) -> Answer<Book, BookPatch> {
  delta.variant3(
    job,
    all => all,
    all => all,
    "lost",
    empty,
    "blank",
    empty,
    "written",
    held => delta.convert<List<Page>, List<Page>, PagesPatch>(held, all => all, all => all, pages),
  )
}

test "a replaced variant, or entry of a map, moves the same ids as its undoing" {
  check_replacements(book, each(:first(()), :second(())), order => :third([page_of(order)]))
  check_replacements<Map<Text, Book>, Entries<Text, Book, BookPatch>>(
    job => delta.text_map(job, book),
    Map(),
    order => Map.of_pairs([("atlas", Book.third([page_of(order)]))]),
  )
}

test "a whole list that's put back in another order moves the same item as its undoing" {
  both = compose(names, diff(names, letters("abc"), none), diff(names, none, letters("bac")))
  expect report(names, both) == "> [b]: moved from 1 to 0"
  expect report(names, invert(names, both)) == "> [b]: moved from 0 to 1"
}

test "a whole replacement may break a tie between moves otherwise than a diff does" {
  both = compose(names, diff(names, letters("ba"), none), diff(names, none, letters("ab")))
  expect report(names, both) == "> [b]: moved from 0 to 1"
  expect report(names, diff(names, letters("ba"), letters("ab"))) == "> [a]: moved from 1 to 0"
}

fn hidden_names(take job: Job<Names?, NamesPatch>) -> Answer<Names?, NamesPatch> {
  delta.optional(job, all => list_by_id(all, name => name, (_, _) => false, _ => "***", delta.text))
}

test "if nothing tells ids apart, a whole replacement and its inverse give the same positions" {
  removal = diff(hidden_names, letters("ba"), none)
  both = compose(hidden_names, removal, diff(hidden_names, none, letters("ab")))
  expect report(hidden_names, both) == "> [***]: moved from 1 to 0"
  expect report(hidden_names, invert(hidden_names, both)) == "> [***]: moved from 1 to 0"
}
