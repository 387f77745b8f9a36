# Reviews

## 2027-01-06, at 0fd6ab9
Three small bugs. None loses data or gives a wrong value.

**What I tried,** from callers that aren't committed, built with `stet build`:
- 150,000 random sessions on one recursive type that has counts, optionals, a map, both kinds of list,
  `record4` and `variant6`, with repeated ids, negative counts and counts near the largest Int. Chains
  of up to six patches were composed in any grouping, saved, loaded, and applied to about two million
  values, most of which they weren't made for. Rules 1 to 3 always held, and no change had an empty
  report.
- Every pair of reorders of four items, the ends of a count's range, and ids with line breaks.
- 100,000 shuffled parts whose ids all tie in the ordering: under 2 s for all operations together.
  Composing 200,000 sales one at a time took 0.3 s.
- How deep a value can be, to diff it and to save its patch. Every patch that saved also loaded.

### Bugs, worst first
**1. A linked list of 12,000 panics, where README.md says that 50,000 fit.**
- Input: `data Wide { a: Int, b: Text, c: Int, d: Text, e: Int, next: Wide? }`, whose differ is
  `recursive` around `record6`, with `plain`, `text` and `optional`. Diff two chains of 12,000 that
  differ only in the last node's `a`, in a program built with `stet build`.
- Right answer: a patch. README.md says under "Depth", with no condition, "In an optimized program, a
  linked list of 50,000 fits, and so do lists or maps nested 15,000 deep."
- What it did: `stopped: Depth The recursion is too deep`. 10,000 fit, and so do 50,000 with two fields.
  Likewise lists or maps nested 10,000 deep panic, if each level is a `record4` whose last field is a
  `variant6` with the list or map in a later case.

**2. A tree's patch can't be saved at 87 levels, where README.md allows a few hundred.**
- Input: `data Section { id: Int, title: Text, sections: List<Section> }`, whose differ is `recursive`
  around `record3`, with `list_by_id` for `sections`. Nest 87 sections, retitle the deepest, and save
  the diff with `json.encode_deep`.
- Right answer: it saves. README.md says under "Saving patches" that this fails "if the patch reaches
  more than a few hundred levels into its value".
- What it did: it failed with `TooDeep`. With `list` in place of `list_by_id`, that starts at 258
  levels. With a variant around each `list_by_id`, it starts at 53.

**3. A composed patch's inverse reports another item as moved.**
- Input: a `list_by_id` with ids a, b and c. Compose the diff from [a, b, c] to [c, a, b] with the
  diff from [c, a, b] to [b, a, c]. Its report is `> [b]: moved from 1 to 0`. Report its inverse.
- Right answer: `> [b]: moved from 0 to 1`, since NOTES.md says "An inverse moves the same items."
- What it did: `> [a]: moved from 1 to 0`. So an undo history says that b moved, and then that undoing
  it moves a. Of the 576 pairs of reorders of four items, 184 do this. The patched lists are right.

### For the owner to decide
**A count in a positional `list` can end up on the wrong part, with no conflict.** This follows from
rules that are documented, but "Counts" in README.md doesn't warn of it. Should it say to use
`list_by_id` or a map? Each part here has a name and a stock.
- One till sells 3 bolts from [bolt 10, nut 20], and the list is reordered before its patch arrives.
  Applied to [nut 20, bolt 10], it gives [nut 17, bolt 10].
- One patch takes [bolt 10, nut 20, screw 30] to [nut 20, screw 29]. Applied after a sale of 3 bolts,
  it gives [nut 17, screw 29]. Nobody sold a nut, and the bolts were dropped though they weren't 10.

**Two counts that a rule ties together can break it.** With `stock` and `reserved` both counts, two
patches that each reserve 8 of 10 both apply, and give `{stock: 10, reserved: 16}`. README.md's way
round is to make the record a leaf, but then two tills' sales can't both apply.

**A whole value whose items have moved gives a garbled conflict.** Removing an optional list [a, b, c]
that's followed by id is refused on [c, a, b] with `[c]: expected at 2, but found moved to 0`.

The cost that README.md gives for a branch whose lists all change size is mild: 4 s at 10,000 deep.

## 2027-01-06, a second review, at 829cf10
Two bugs: one takes minutes, and one words a conflict falsely. Neither loses data or gives a wrong
value. The code is as it was for the review above, whose findings aren't repeated.

**What I tried,** from a project that adds this one with `stet add`. Times are with `stet build`.
- Long runs of small patches on large values, composed or applied one at a time.
- 300,000 random pairs of patches on a variant, both flat and in nameless groups, with counts,
  optionals, an equality that ignores case and an ordering by `<=`. Both forms gave the same reports
  and values, and rules 2, 3 and 5 held. In 26 cases they worded a conflict differently.
- 200,000 composed sessions on lists by id that begin with up to 13 items. Following `report_lines`
  by hand always gave the patched list.
- Saving extreme floats, control characters, and keys that are tuples, cases or optionals. All read
  back. An optional inside a Box, a Frozen or a distinct type can't be taken for a missing key, since
  the compiler refuses to save that patch.
- Every operation, and a refusal, at the depths that README.md gives, on two-field nodes with
  `optional`, `map` and both kinds of list. All fit, and took under a second.
- README.md's first example, which prints what it says.

### Bugs, worst first
**1. After one addition to a `list_by_id`, composing a day's sales takes over five minutes.**
- Input: 100,000 parts, each with a name and a count, followed by name as in tests/stocks.tests. The
  first patch adds a part at the end. Each of the next 100,000 takes 1 from a different part. Compose
  them in turn, with `all = delta.compose(shelf, all, patch)`, as the demo's `summary` does.
- Right answer: the patch, in a few seconds at most. Without the addition, the same loop takes 25 ms.
  With it, composing the same patches in pairs, and then pairs of pairs, takes 0.2 s. "Cost" in
  README.md gives no warning.
- What it did: it took 339 s. With 10,000 parts and sales it took 2.5 s, so the time grows as the
  square. Composing additions in turn does too: 2,000 took 0.25 s, and 5,000 took 1.8 s.

**2. A conflict about a whole list says "nothing" at a position that has an item.**
- Input: a `text_map` of `list`s of `plain`. Diff `{"web": [80, 443, 8080]}` to `{}`, and apply that
  to `{"web": [80, 8080]}`.
- Right answer: a conflict that's true, such as `["web"][1]: expected 443, but found 8080`, or one
  about the sizes. `Conflict` says that a side is none "where that is the absence of a value", and
  tests/reports.tests has "a conflict says that an item or a key is missing just if it is".
- What it did: `["web"][1]: expected 443, but found nothing`, though 8080 is there. On
  `{"web": [22, 80, 443, 8080]}` it gave `["web"][0]: expected nothing, but found 22`, though the
  patch expects 80 there. Refusing the patch is right in both.

### For the owner to decide
**A saved patch knows fields by position, so it can silently change the wrong count.** With `stock` and
`reserved` both counts, save the patch that takes 3 from `stock`. Then swap the two fields in the
differ, which leaves the patch's type the same. The loaded patch turns `{stock: 10, reserved: 5}` into
`{stock: 10, reserved: 2}`. Should "Saving patches" say that a differ's order is part of the format?
It could also say that changing a field from `plain` to `count` stops its saved patches from loading.

**Applying one sale costs as much as the whole collection,** even if the old value isn't used again.
On 100,000 parts, applying 5,000 sales one at a time took 45 s with a map, and 209 s with
`list_by_id`. Each call is within NOTES.md's limit, but "Cost" only mentions copying. Composing first
isn't the same, since one refused sale then refuses them all.

**A composed patch can report far more moves than its net change needs.** In a rota of 100, move the
first item to the end 97 times, and compose the diffs. The report has 97 moves, where the diff of the
two ends has 3. After 98 times, both have 2. Is "as few as possible count as moved" only for diffs?

**The patch of a `Map<Text, json.Tree>` can't be saved,** nor with `json.RawJson`, though the map can
be. The compiler refuses it, so nothing is lost. README.md names only optional values, but its way
round, a record around the value, worked for `json.Tree` too.
