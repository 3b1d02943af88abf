# Notes

## Rules that must always hold
1. No row that I can see points to a row that I can't, however rows are moved.
2. Nodes that have the same changes show the same rows with the same values, in whatever order the changes came.
3. A clash between a deleted parent and a new child ends as its reference declares. A moved row is its new parent's new child.
4. A deleted row only comes back while a visible row needs it. So a restored parent brings back its ancestors, its other deleted children stay deleted, and an update never undoes its own row's deletion.
5. A row that nobody deleted never vanishes, unless it or one of its ancestors lost a clash.
6. Every row that was restored or hidden is explained.
7. However the network loses, repeats or delays messages, nodes that can reach each other end up with all of each other's changes.
8. No update vanishes silently: each value is shown, was replaced or deleted by a node that knew of it, or is listed as lost.
9. My own update shows at once, and alters no other value. No row appears, and only restored rows that are no longer needed go.
10. A reinserted row shows at once, with the old row's values in every column that I didn't give. No other value alters, and no other row comes or goes.
11. A reinsert that would copy a parent that the node doesn't show is refused, even for an optional reference.
12. A script is either refused before any step runs, or each value is stored as I typed it, apart from its enclosing quotes and the escapes inside them.
13. A script gives the same output, line numbers and exit code, whichever of the three line endings it uses.
14. Leaving a text column or an optional reference out of an insert is the same as giving it blank, and it's printed blank.

## Other rules
- A policy only settles a clash with a *new* child, so a restored parent brings back its ancestors even across a `deletion-wins` reference. But a new child that lost is never restored: it and all below it are hidden, even if its parent is restored for another child.
- A node can insert any name that it doesn't show, even if another node has used it or it's no longer visible. That makes a new row, without the other's children, and if both are visible, both are shown.
- `show` groups nodes by their text. So two nodes that each show a different row called `ann`, with the same values, are under one heading until they meet.
- A deletion counts as deleting each row that it takes with it, so each of those can have a clash of its own, and the updates to them that it knew of aren't lost.
- A child that's added or moved to a restored parent has no clash with the deletions that its node knew of, even on a `deletion-wins` reference. It keeps the parent restored.
- A hidden row is still explained if it was also deleted. Only a move that arrives from another node can free it, and that can free the rows below it too.
- No line of an explanation is printed twice. So a child that has several references to one restored parent is named once for each different reason, and a clash that it won on each reference is a different reason.
- An update that sets a reference to the parent that it already has is a move. So it can clash with a deletion of that parent, and the explanation says "moved".
- A reference that can't be updated can't be blanked by an update either.
- A reference that a reinsert copies points to the very same parent, even if that row is restored, or other rows have its name.
- A name of a node, table, column or row is one word with none of `@ = . :`. A table has to be declared before a reference names it.
- Tables are printed in the order of their declarations, and rows in the byte order of their names. Control characters in a value are printed as U+FFFD.
- A cut also drops the messages that were on their way across it.
