# Reviews

## 2027-01-07, at 1c121b6
**No bug found.**

### What was tried
- 12,000 random scripts on two to five nodes, with all four writes, cuts, mixed policies, circles of tables, reused names, and each fault from 0 to 99%. The output, the refused lines and the exit code all matched a model that was written for this review.
- By hand: a hidden row that's reinserted and then freed by a late move, which restores a parent whose name had been reused. Also wrong and ambiguous row ids, and a refusal that lists 500 rows.
- Text: `#`, `=`, quotes, blanks, wide and control characters, CRLF, a byte order mark, and a value of `(restored)`. Also an empty script, a folder, a full or closed output, and the output piped back in.
- Size: a million rows, 1,000 nodes, 1,000 columns, a chain of 100,000 tables, and 100,000 rows that are moved, hidden and reinserted. Each took under 10 s.

### For the owner to decide
1. **Deleting one row again and again is slower than README.md suggests.** It warns of "many thousands of times", but twice the repeats take about eight times as long: 3 s for 1,000, 35 s for 2,000 and 268 s for 4,000. If the row has 100,000 children, 300 repeats take 61 s. The input is this, with the last three lines repeated for o1, o2 and so on:

       nodes a b
       table c
       table o
       reference o.c -> c child-wins
       a: insert c ann
       sync
       a: delete c ann
       b: insert o o1 c=ann
       sync

   It's also slow without any restoring. If 40 nodes each delete the same parent of 20,000 rows and then sync, the run takes 17 s, against 1.2 s if one does. These aren't counted as bugs, since only a stress test would do either.
2. **A very high `--delay` can use up the memory.** Take three nodes, `tick 500`, 100,000 inserts, `sync` and `tick 500`. That needs 0.2 GB by default, 2.7 GB with `--delay 99`, and 8 GB with `--duplication 99` too. With 300,000 inserts and both options, the run was stopped by hand at about 10 GB. README.md's figure for memory doesn't say that it depends on the faults.
3. **Two apostrophes on one line swallow a column without warning.** `a: insert t r x=O'Brien y=L'Isle` exits 0, with x as `OBrien y=LIsle` and y blank. That's how a shell quotes, as README.md says, but such names are ordinary in a table of customers.
