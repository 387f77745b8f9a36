# Notes

## Open questions
- May an id be worked out from several fields, such as a name that falls back on an address? Then an
  edit that kept one item's id could change another's. Here that edit is refused. But if a second
  edit would change the id back, their composition is accepted, which falls short of rule 3.
  Refusing it needs a composed patch to carry all of its steps. An id that's one field is safe.

## Rules that must always hold
They take it that my own functions compare and rebuild faithfully, and that items which are the same
have the same id. Rules 1 to 5 cover lists that are followed by id too, even if an id is repeated.

1. The difference of two values, applied to the first, gives me the second.
2. A patch followed by its inverse gives me back what I had.
3. A composed patch does just what its two patches do in turn, and refuses what they would refuse.
4. A patch never overwrites content that it didn't expect. It's refused whole, and I keep my value.
5. A report shows every change that a patch makes, and the report of two equal values is empty.
6. An edit never lands on an item with another id.
7. An added or moved item lands between the neighbors that it had in the new list, or the patch is
   refused.

## Other rules
- A Map's own equality decides which keys are the same, and `==` does for ids. An ordering only sorts.
- "The same" means by the user's equality, so with one that ignores case, undo may not restore case.
- A change composed with its undoing isn't none. It reports nothing, but still expects its old content.
- A diff is refused by the value that it has already made. A composed patch that shifts a list's
  items may not be.
- A conflict names only the first mismatch that's found. In a positional list, it gives the item's
  position before the patch, or for a composition, between the two patches.
- A Map's order isn't part of its value. A patch keeps the order of the entries that stay, and adds
  new ones last, in key order. So undoing a removal puts that key last.
- A positional list's report gives a removed item's old position, and any other item's new one.
- `+` and `-` at an index or a key mean that the item or the key comes or goes. One that stays, and is
  set to none, is reported as `~ [0]: 1 -> none`. An optional field that's set to none is a `-`.
- Where one optional is directly inside another, both of their nones are shown as `none`.
- A positional list's patch expects only the number of the items that it keeps. So it applies to any
  list of that size with the expected items at the positions it touches, and a composed one may report
  an item as removed and added again even though the items in between are equal to it.
- `float` takes any two NaNs to be the same, and 0 and -0 to differ.
- A format that hides a secret hides it from reports and conflicts, but the patch still carries it.

## Lists that are followed by id
- Order is part of the value. Items that share an id are diffed with each other, and as few of them as
  possible count as moved. On a tie, the earliest in the old list stay. An inverse moves the same items.
- A report's lines come in the order of ids, with an item's move before its edits. A removal gives the
  old position, an addition the new one, and a move both, even if they're equal.
- A composed patch reports each item's net change. An item that's removed and added again is reported
  by what differs, and items that end up in the order that they began in aren't reported as moved.
- An edit expects its id, and the content that it replaces. A patch that only edits expects nothing else.
- An addition expects its id to be absent, a removal the whole item, and a move none of its content.
- A patch that adds, removes or moves expects the list's size, and these ids at their old positions:
  each that it removes or moves, and the staying ones on either side of where items leave or arrive.
- A conflict about one item has its id in the path. Items are checked first, then size, then positions.
- If either list repeats an id, and they differ, the patch replaces the list whole, expects all of the
  old one, and is reported as one `~` line. Any other patch refuses a repeated id, and names it.
- A patch that's composed with a whole replacement is one too. If neither of its ends repeats an id,
  it's reported item by item.
- A patch doesn't grow with the items that it leaves alone, and carries no content for one that only
  moves. Each operation takes at most a few seconds on 100,000 items, in an optimized program.
