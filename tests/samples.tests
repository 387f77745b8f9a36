// Small differs that several files of tests use. agendas.tests and stocks.tests have larger ones.

import delta { Answer, Entries, Items, ItemsById, Job, Leaf, Optional }

// Passwords that differ are shown alike.
pub fn password(take job: Job<Text, Leaf<Text>>) -> Answer<Text, Leaf<Text>> {
  delta.leaf(job, (a, b) => a == b, _ => "***")
}

// Host names that are the same may be shown differently.
pub fn host_name(take job: Job<Text, Leaf<Text>>) -> Answer<Text, Leaf<Text>> {
  delta.leaf(job, (a, b) => a.equals_no_case_ascii(b), name => name)
}

pub type SlotsPatch = ItemsById<Int?, Int?, Optional<Int, Leaf<Int>>>

// A number's id is its tens, and those under ten share the id of none.
pub fn slots(take job: Job<List<Int?>, SlotsPatch>) -> Answer<List<Int?>, SlotsPatch> {
  delta.list_by_id(
    job,
    slot => if slot is some(n) and n >= 10 { some(n / 10) } else { none },
    (a, b) => (a else 0) < (b else 0),
    id => "#{id else 0}",
    slot => delta.optional(slot, delta.plain),
  )
}

pub type Ports = Map<Text, List<Int>>
pub type PortsPatch = Entries<Text, List<Int>, Items<Int, Leaf<Int>>>

pub fn ports(take job: Job<Ports, PortsPatch>) -> Answer<Ports, PortsPatch> {
  delta.text_map(job, numbers => delta.list(numbers, delta.plain))
}

pub fn web(numbers: List<Int>) -> Ports { Map.of_pairs([("web", numbers)]) }

// Each name is its own id.
pub type Names = List<Text>
pub type NamesPatch = Optional<Names, ItemsById<Text, Text, Leaf<Text>>>

pub fn names(take job: Job<Names?, NamesPatch>) -> Answer<Names?, NamesPatch> {
  delta.optional(
    job,
    all => delta.list_by_id(all, name => name, (a, b) => a < b, name => name, delta.text),
  )
}

pub fn letters(word: Str) -> Names? { word.char_list().map(letter => "{letter}") }
