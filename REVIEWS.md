# Reviews

## 2027-01-07, at 1c121b6
**No bug found.**

### What was tried
- 12,000 random scripts on two to five nodes, with all four writes, cuts, mixed policies, circles of tables, reused names, and each fault from 0 to 99%. The output, the refused lines and the exit code all matched a model that was written for this review.
- By hand: a hidden row that's reinserted and then freed by a late move, which restores a parent whose name had been reused. Also wrong and ambiguous row ids, and a refusal that lists 500 rows.
- Text: `#`, `=`, quotes, blanks, wide and control characters, CRLF, a byte order mark, and a value of `(restored)`. Also an empty script, a folder, a full or closed output, and the output piped back in.
- Size: a million rows, 1,000 nodes, 1,000 columns, a chain of 100,000 tables, and 100,000 rows that are moved, hidden and reinserted. Each took under 10 s.

### For the owner to decide
1. **Deleting one row again and again is slower than README.md suggests.** It warns of "many thousands of times", but twice the repeats take about eight times as long: 3 s for 1,000, 35 s for 2,000 and 268 s for 4,000. If the row has 100,000 children, 300 repeats take 61 s. The input is this, with the last three lines repeated for o1, o2 and so on:

       nodes a b
       table c
       table o
       reference o.c -> c child-wins
       a: insert c ann
       sync
       a: delete c ann
       b: insert o o1 c=ann
       sync

   It's also slow without any restoring. If 40 nodes each delete the same parent of 20,000 rows and then sync, the run takes 17 s, against 1.2 s if one does. These aren't counted as bugs, since only a stress test would do either.
2. **A very high `--delay` can use up the memory.** Take three nodes, `tick 500`, 100,000 inserts, `sync` and `tick 500`. That needs 0.2 GB by default, 2.7 GB with `--delay 99`, and 8 GB with `--duplication 99` too. With 300,000 inserts and both options, the run was stopped by hand at about 10 GB. README.md's figure for memory doesn't say that it depends on the faults.
3. **Two apostrophes on one line swallow a column without warning.** `a: insert t r x=O'Brien y=L'Isle` exits 0, with x as `OBrien y=LIsle` and y blank. That's how a shell quotes, as README.md says, but such names are ordinary in a table of customers.

## 2027-01-07, a second review, at 1b148a7
**No bug found.** This looked where the review above didn't. Its three items are still open.

### What was tried
- Nodes that are partway through a merge: 2,500 random scripts on three to five nodes, with short `tick`s, cuts and faults, and every node's text compared with a new model after each `tick`. All matched. In 75 of them a freed row restored its parent, which the first review had hardly reached.
- The ranking of tables, which isn't proved: an update of each of the 10,370 references in 1,500 random schemas. Just those that lead back to their own table were bad scripts.
- Odd options and seeds, the counts in `stats`, and that no change arrives in one round. A script read through a link or a pipe, one in UTF-16, and a closed or full standard error.
- Persian, Hindi, Hebrew, Japanese, emoji and unusual spaces, in names, cells and lost updates.
- Size: 300,000 competing moves of one row, 100,000 clashes, 100,000 `show`s, 100,000 rows at `--loss 99`, and one name used 40,000 times. Each took under 12 s.

### For the owner to decide
1. **One merge can cost far more than README.md says.** It promises a cost "in proportion to the rows that it concerns". The script that this Python prints moves a chain of 8,000 rows under parents that the same message frees, and takes 34 s and 2 GB. If all the updates of `p` come first, it prints the same in 0.5 s and 0.1 GB. A like script with 16,000 rows was stopped at 100 s and 8 GB. It isn't counted as a bug, since it was built from reading the code, and needs a long chain with a different hidden parent for each row.

       n = 8000
       print("nodes a b c\ntable g\ntable p\ntable e\nreference p.g -> g deletion-wins")
       print("reference e.p -> p child-wins optional\nreference e.prev -> e child-wins optional")
       print("a: insert g ok\na: insert g bad\na: insert e e0")
       for i in range(1, n): print(f"a: insert e e{i} prev=e{i-1}")
       print("sync\ncut a\na: delete g bad")
       for i in range(n): print(f"b: insert p p{i} g=bad")
       print("sync\ncut a b\nsync")
       for i in range(n): print(f"c: update p p{i} g=ok\nc: update e e{i} p=p{i}")
       print("heal\nsync")

2. **A `sync` during a cut is slow on hundreds of nodes.** Let each node insert a row, `sync`, cut off the last two together, insert a row on one of them, and `sync`. That takes 2 s on 200 nodes, 30 s on 400 (1 s without the cut), and was stopped at 100 s on 1,000. The spec only asks for "several".
3. **An insert can't blank an optional reference.** `a: insert staff eve boss=` is a bad script, with the message `'' can't be a name`, though `boss=` works in an update or a reinsert. The column has to be left out, which the message doesn't say.
4. **Shell quoting drops more text without warning,** as in item 3 above. `x=Apt #4 y=1` gives `Apt` and a blank y, and `x=C:\temp\new` gives `C:tempnew`. Both exit 0.
