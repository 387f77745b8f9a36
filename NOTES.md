# Notes

## Open questions
- Should `list_by_id` ask for an ordering or a format that tells ids apart? If neither does, nothing
  tells a whole replacement from its inverse, so their moves can differ in position, against rule 10.

## Rules that must always hold
They take it that my own functions compare and rebuild faithfully, and that items which are the same
have the same id. If a field can change while an id that's worked out from it stays the same, I must
diff all of that id's fields as one leaf, which isn't a count. Rules 1 to 5 cover counts, and lists
that are followed by id, even if an id is repeated.

1. The difference of two values, applied to the first, gives me the second.
2. A patch followed by its inverse gives me back what I had.
3. A composed patch does just what its two patches do in turn, and refuses what they would refuse.
4. A patch never overwrites content that it didn't expect. It's refused whole, and I keep my value.
5. A report shows every change that a patch makes, and the report of two equal values is empty.
6. An edit never lands on an item with another id.
7. An added or moved item lands between the neighbors that it had in the new list, or the patch is
   refused.
8. A patch that adds or takes an amount changes the count by exactly that amount, or is refused. It
   never leaves a negative count, and never crashes.
9. What a conflict says that it expected and found is true, at the place that it names.
10. A patch and its inverse report the same items as moved.

## Other rules
- A Map's own equality decides which keys are the same, and `==` does for ids. An ordering never does.
- "The same" means by the user's equality, so with one that ignores case, undo may not restore case.
- A change composed with its undoing isn't none. It reports nothing, but still expects its old content.
- A diff is refused by the value that it has already made, unless it only adds to counts or takes from
  them. A composed patch that shifts a list's items may not be.
- A conflict names only the first mismatch that's found. In a positional list, it gives the item's
  position before the patch, or for a composition, between the two patches.
- If a patch expects a whole positional list, at any depth, and meets one of another size, the conflict
  gives the two sizes, even if some of their items differ too.
- A Map's order isn't part of its value. A patch keeps the order of the entries that stay, and adds
  new ones last, in key order. So undoing a removal puts that key last.
- A positional list's report gives a removed item's old position, and any other item's new one.
- `+` and `-` at an index or a key mean that the item or the key comes or goes. One that stays, and is
  set to none, is reported as `~ [0]: 1 -> none`. An optional field that's set to none is a `-`.
- Where one optional is directly inside another, both of their nones are shown as `none`.
- A positional list's patch expects only the number of the items that it keeps. So it applies to any
  list of that size with the expected items at the positions it touches, and a composed one may report
  an item as removed and added again even though the items in between are equal to it.
- `float` takes any two NaNs to be the same, and 0 and -0 to differ.
- A format that hides a secret hides it from reports and conflicts, but the patch still carries it.

## Lists that are followed by id
- Order is part of the value. Items that share an id are diffed with each other, and in a diff, as few of
  them as possible count as moved. On a tie, the earliest in the old list stay.
- Inverting a composed patch twice gives one that does and reports the same, but needn't be `==` to it.
- A report's lines come in the order of ids, with an item's move before its edits. A removal gives the
  old position, an addition the new one, and a move both, even if they're equal.
- A composed patch reports each item's net change. An item that's removed and added again is reported
  by what differs, and items that end up in the order that they began in aren't reported as moved.
- An edit expects its id, and the content that it replaces. A patch that only edits expects nothing else.
- An addition expects its id to be absent, a removal the whole item, and a move none of its content.
- A patch that adds, removes or moves expects the list's size, and these ids at their old positions:
  each that it removes or moves, and the staying ones on either side of where items leave or arrive.
- A conflict about one item has its id in the path. Items are checked first, then size, then positions.
- A list's own patch that finds another id in a position gives both ids, as in `[a]: expected a at 0,
  but found c at 0`. A patch that expects the whole list names an item that's out of place, with both
  of its positions, as in `[c]: expected c at 2, but found c at 0`. Composing words them the same way.
- Two patches don't compose if they name more ids than the list between them has items. The conflict
  names one only if a patch rules it out, and otherwise reads `expected at most 3 ids, but found 4 in
  the two patches`.
- If an edit would change an id, or a hand-written patch's order and items disagree, the conflict is
  about the list that the patch would have made.
- If either list repeats an id, and they differ, the patch replaces the list whole, expects all of the
  old one, and is reported as one `~` line. Any other patch refuses a repeated id, and names it.
- A patch that's composed with a whole replacement is one too. If neither of its ends repeats an id,
  it's reported item by item.
- In the report of any value that's replaced whole, a tie between moves is broken from whichever of a
  list's two orders sorts first, so that its inverse agrees. Ids that tie in the ordering sort by their
  format, and if that ties too, the old list counts as first.
- A patch doesn't grow with the items that it leaves alone, and carries no content for one that only
  moves. Each operation takes at most a few seconds on 100,000 items, in an optimized program.
  So does composing an edit or two for each of them in turn, even if a few come, go or move meanwhile.

## Counts
- The patch between two counts adds their difference to whatever count it finds, each time that it's
  applied. If either is negative, it's an ordinary replacement.
- It's refused by a negative count, and by one that it would take below zero or past the largest Int.
  The conflict gives the least or the greatest count that would do.
- Composing adds the amounts, and the report gives the net amount, or no line for zero. By rule 3, the
  count still has to be in range at each step, so taking 3 and then adding 5 is refused on 2.
- Two amounts that no count could take in turn don't compose. The conflict gives the limit of each.
- An amount that's composed with a replacement, in either order, is a replacement.
- A patch that expects a whole value expects its counts exactly. Its conflicts and its report give
  both numbers, so an item that's removed with 10 and added again with 7 is reported as `10 -> 7`.
