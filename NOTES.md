# Notes

## Open questions
None.

## Rules that must always hold
The first three take it that my own functions compare and rebuild faithfully.

1. The difference of two values, applied to the first, gives me the second.
2. A patch followed by its inverse gives me back what I had.
3. A composed patch does just what its two patches do in turn, and refuses what they would refuse.
4. A patch never overwrites content that it didn't expect. It's refused whole, and I keep my value.
5. A report shows every change that a patch makes, and the report of two equal values is empty.
