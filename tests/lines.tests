// No value, key or name can add a line to a report or a conflict, or redraw one in a terminal.

import delta { Answer, Change, Entries, Job, Leaf, Line, apply, changes, diff, report, show }

type Notes = Map<Text, Text>
type NotesPatch = Entries<Text, Text, Leaf<Text>>

// Its formats escape nothing.
fn notes(take job: Job<Notes, NotesPatch>, name: Str) -> Answer<Notes, NotesPatch> {
  delta.record1<Notes, Notes, NotesPatch>(
    job,
    all => all,
    all => all,
    name,
    entries => delta.map(entries, (a, b) => a < b, key => key, delta.plain),
  )
}

fn is_one_line(written: Str) -> Bool { not written.chars.any(c => c.is_unsafe_to_print()) }

fn check_lines(name: Str, before: Notes, after: Notes) {
  patch = diff<Notes, NotesPatch>(job => notes(job, name), before, after)
  lines = report<Notes, NotesPatch>(job => notes(job, name), patch).lines()
  expect lines.size == changes<Notes, NotesPatch>(job => notes(job, name), patch).size
  expect lines.all(is_one_line)
  expect is_one_line(show<Notes, NotesPatch>(job => notes(job, name), after))
  _ = apply<Notes, NotesPatch>(job => notes(job, name), after, patch) catch conflict {
    expect is_one_line("{conflict}")
  }
}

test "a report has a line for each change" (name: Text, before: Notes, after: Notes) {
  check_lines(name, before, after)
}

test "no kind of line break or terminal code gets through" {
  odd: Text = each("\n", "\r", "\u{85}", "\u{2028}", "\u{1b}[1A", "\u{9b}1A", "\u{202e}")
  check_lines(odd, Map(), Map.of_pairs([(odd, odd)]))
  expect is_one_line(report(delta.text, diff(delta.text, "", odd)))
}

test "an escape says which character it stands for, and other text is left alone" {
  expect show<Text, Leaf<Text>>(delta.plain, "é\n\r\u{2028}") == `é\n\u000d\u2028`
}

test "a layout of the user's own gets just what the format wrote" (written: Text) {
  patch = diff<Text, Leaf<Text>>(delta.plain, written, "{written}\n")
  expect changes<Text, Leaf<Text>>(delta.plain, patch)[0].after == "{written}\n"
}

test "a line gives its item's positions, and is escaped like any other" {
  path: List<delta.Step> = [:field("rules"), :key("a\nb")]
  added = Change { path, before: none, after: "x\n" }
  removed = Change { path, before: "x\n", after: none }
  expect "{Line { change: added }}" == `+ rules[a\nb]: x\n`
  expect "{Line { change: added, placement: :added(2) }}" == `+ rules[a\nb] at 2: x\n`
  expect "{Line { change: removed, placement: :removed(1) }}" == `- rules[a\nb] at 1: x\n`
  expect "{Line { change: added, placement: :moved(3, 0) }}" == `> rules[a\nb]: moved from 3 to 0`
}
