# Notes

## Open questions about the spec
- **Does a restored parent bring back an ancestor across a `deletion-wins` reference?** We say yes. The spec says that it "brings back the ancestors it needs", and a policy only settles a clash with a *new* child, which the restored parent isn't. If the parent is itself a new child that lost, it can't be restored, and all below it are hidden.
- **A parent is restored for one new child. Is a second new child, on a `deletion-wins` reference, shown?** We say no. It lost its own clash, so it goes the way of the parent's other deleted children.
- **Does a restored parent outlive the child that it came back for?** We say no. Nobody took its deletion back, so it goes again once no visible row points to it.
- **Two nodes insert the same name in one table. Is that one row or two?** We say two, since they may be different customers, and merging them would lose one or give it the other's orders.
- **Two nodes that haven't synced each show a different row called `ann`, with the same values. Does `show` print them apart?** We say no. It groups nodes by their text, so they're under one heading until they meet, and then both rows appear. The alternative is to group only nodes that have the same changes, which would often print the same tables twice.

## Rules that must always hold
1. No row that I can see points to a row that I can't.
2. Nodes that have the same changes show the same rows, in whatever order the changes came.
3. A clash between a deleted parent and a new child ends as its reference declares.
4. A deleted row only comes back while a visible row needs it. So a restored parent brings back its ancestors, and its other deleted children stay deleted.
5. A row that nobody deleted never vanishes, unless it or one of its ancestors lost a clash.
6. Every row that was restored or hidden is explained.
7. However the network loses, repeats or delays messages, nodes that can reach each other end up with all of each other's changes.

## Other rules
- A deletion counts as deleting each row that it takes with it, so each of those can have a clash of its own.
- A child that's added to a restored parent has no clash with the deletions that its node knew of, even on a `deletion-wins` reference. It keeps the parent restored.
- A hidden row is hidden for good, and restores none of its parents. It's still explained if it was also deleted.
- A child that has several references to one restored parent is named once in that parent's explanation, or once for each reference if it won a clash on them.
- A name that's no longer visible can be inserted again. That makes a new row, without the old one's children.
- Rows can't be updated.
- A name of a node, table, column or row is one word with none of `@ = . :`. A table has to be declared before a reference names it.
- A text column or an optional reference that an insert leaves out is printed blank.
- Tables are printed in the order of their declarations, and rows in the byte order of their names. Control characters in a value are printed as U+FFFD.
- A cut also drops the messages that were on their way across it.
