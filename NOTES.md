# Notes

## Rules that must always hold
They take it that my own functions are faithful, and that my ids meet README.md's conditions. Rules 1
to 5 cover counts, and lists that are followed by id, even if an id is repeated.

1. The difference of two values, applied to the first, gives me the second.
2. A patch followed by its inverse gives me back what I had.
3. A composed patch does just what its two patches do in turn, and refuses what they would refuse.
4. A patch never overwrites content that it didn't expect. It's refused whole, and I keep my value.
5. A report shows every change that a patch makes, and the report of two equal values is empty.
6. An edit never lands on an item with another id.
7. An added or moved item lands between the neighbors that it had in the new list, or the patch is
   refused.
8. A patch that adds or takes an amount changes the count by exactly that amount, or is refused. It
   never leaves a negative count, and never crashes.
9. What a conflict says that it expected and found is true, at the place that it names.
10. A patch and its inverse report the same items as moved. For a value that's replaced whole, that
    needs an ordering or a format that tells the ids apart. Otherwise the positions may not match.

## Other rules
### Values and patches
- "The same" means by the user's equality, so with one that ignores case, undo may not restore case.
  `float` takes any two NaNs to be the same, and 0 and -0 to differ.
- A Map's own equality decides which keys are the same, and its order isn't part of its value. A patch
  keeps the order of the entries that stay, and adds new ones last, in key order. So undoing a removal
  puts that key last.
- A diff is refused by the value that it has already made, unless it only adds to counts or takes from
  them. A composed patch that shifts a list's items may not be.
- A change composed with its undoing isn't none. It still expects its old content.
- A whole replacement, such as of a negative count or of a list that repeats an id, expects all of the
  old value. A patch that's composed with one, in either order, is one too.
- A positional list's patch expects only the number of the items that it keeps. So it applies to any
  list of that size with the expected items at the positions it touches.
- Inverting a composed patch of a list by id twice gives one that does and reports the same, but
  needn't be `==` to it.
- The patch of a list by id doesn't grow with the items that it leaves alone. Each operation takes at
  most a few seconds on 100,000 items, in an optimized program.
- A format that hides a secret hides it from reports and conflicts, but the patch still carries it.

### Reports
- `+` and `-` at an index or a key mean that the item or the key comes or goes. One that stays, and is
  set to none, is reported as `~ [0]: 1 -> none`. An optional field that's set to none is a `-`. Where
  one optional is directly inside another, both of their nones are shown as `none`.
- In either kind of list, a removal gives the item's old position, and an addition its new one. An edit
  in a positional list gives the new one, and a move gives both, even if they're equal.
- The lines of a list by id come in the order of its ids, with an item's move before its edits. A
  replacement is one `~` line if either of its ends repeats an id, and otherwise goes item by item.
- A composed patch reports its net change. So there's no line for a change that's undone, for amounts
  that add up to zero, or for items by id that end up in the order that they began in. An item that's
  removed and added again is reported by what differs. But a positional list may report it as removed
  and added, even though the items in between are equal to it.
- If several choices have the fewest moves, a diff keeps the earliest items of the old list in place.
  The report of a value that's replaced whole keeps the earliest of whichever of the list's two orders
  sorts first, so that its inverse agrees. Ids that tie in the ordering sort by their format, and if
  that ties too, the old list counts as first.

### Conflicts
- A conflict names only the first mismatch that's found. A list by id checks its items first, then its
  size, then its positions.
- In a positional list, the path has the item's position before the patch, or for a composition, between
  the two patches. In a list by id, it has the id of the item, or the id that's repeated.
- If a patch expects a whole positional list, at any depth, and meets one of another size, the conflict
  gives the two sizes, even if some of their items differ too.
- A list's own patch that finds another id in a position gives both ids, as in `[a]: expected a at 0,
  but found c at 0`. A patch that expects the whole list names an item that's out of place, with both
  of its positions, as in `[c]: expected c at 2, but found c at 0`. Composing words them the same way.
- Two patches don't compose if they name more ids than the list between them has items. The conflict
  names one only if a patch rules it out, and otherwise reads `expected at most 3 ids, but found 4 in
  the two patches`.
- If an edit would change an id, or a hand-written patch's order and items disagree, the conflict is
  about the list that the patch would have made.
- A conflict about an amount gives the least or the greatest count that would do, and one between two
  amounts gives the limit of each. One about a whole value's count gives both numbers.
