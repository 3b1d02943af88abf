# intact

intact shows how several copies of related tables can be edited apart and then merged, without ever leaving a row that points to a missing one.

Say that one office deletes a customer while another, which is cut off, adds an order for that customer. You declare which of them should win. If it's the order, the customer is *restored*, and if it's the deletion, the order is *hidden*. Either way, both offices end up with the same rows.

You write such a story as a script, and intact runs it on a simulated network that loses, repeats and delays messages. It prints the tables, explains every row that was restored or hidden, and lists every update that was lost.

## Running it
Build the program, and give it a script. In this one, Paris deletes ann while Tokyo adds an order for her:

```sh
stet build -o tmp/intact
tmp/intact <<'END'
nodes paris tokyo
table customers city
table orders item
reference orders.customer -> customers child-wins

paris: insert customers ann city=Nice
paris: insert orders o1 customer=ann item=lamp
sync
cut tokyo
paris: delete customers ann
tokyo: insert orders o2 customer=ann item="green tea"
heal
sync
show
END
```

That prints:

```text
== Line 14: paris, tokyo ==

customers  city
---------  ----
ann        Nice  (restored)

orders  item       customer
------  ----       --------
o2      green tea  ann

Restored customers ann:
  paris deleted it (change paris.3)
  orders o2 needs it, since tokyo added that row meanwhile, and orders.customer is child-wins
```

The new order wins, because its reference is `child-wins`, so ann is restored. Her old order, o1, stays deleted.

A script can also be in a file, and options make the network better or worse:

```sh
tmp/intact examples/offices.txt
tmp/intact examples/offices.txt --seed 7 --loss 80 --duplication 50 --delay 60
```

Both runs print the same. The three faults are percentages from 0 to 99, and a seed repeats a run exactly.

## Scripts
A *node* holds one copy of the tables. A row that points to another is that row's *child*, and the other is its *parent*. Each write that a node accepts is a *change*, such as `paris.3`, which is the third that paris made. A node *merges* the changes that reach it from others.

Declarations come first. LF, CRLF and a lone CR each end one line, even inside quotes. Quotes and comments are described below.

| Line | What it does |
|-|-|
| `nodes NAME...` | Declares nodes. |
| `table NAME [COLUMN...]` | Declares a table and its text columns. Each row also has a name. |
| `reference TABLE.COLUMN -> TABLE POLICY [optional]` | Adds a column that points to a row. POLICY is `child-wins` or `deletion-wins`. A table may point to itself, and may have several references. |
| `NODE: insert TABLE ROW [COLUMN=VALUE...]` | Inserts a row. `COLUMN=` is the same as leaving the column out. The node has to show its parents, and no row of that name in that table. |
| `NODE: update TABLE ROW COLUMN=VALUE...` | Sets some of a row's columns, as one change. `COLUMN=` blanks a text or an optional reference. The node has to show the row and each new parent. |
| `NODE: delete TABLE ROW` | Deletes a row, and every row below it that the node shows. |
| `NODE: reinsert TABLE ROW [COLUMN=VALUE...]` | Inserts a copy of a hidden or deleted row. See below. |
| `cut NODE...` | These nodes now reach each other and nobody else. |
| `heal` | Ends every cut. |
| `tick [ROUNDS]` | Runs the network for a round, or several. A change needs at least two to reach another node. |
| `sync` | Runs it until the nodes that can reach each other have the same changes. |
| `show [NODE...]` | Prints the tables and explanations, once for nodes whose text is the same. A script with no `show` gets one at its end. |
| `stats` | Prints what the network has done to the messages so far. |

Changes only travel during `tick` and `sync`. Each insert makes a row of its own, so if two rows have had one name, each is printed with the change that made it, as in `ann@paris.1`. A script can name a row that way too.

A reference can't be updated if its parent table is its own table, or leads back to it through references, since two nodes could then move rows into a circle. A script that tries is a bad script. A reinsert can give it a new value, since it makes a new row.

The exit code is 1 if a node refused a write, which is reported while the run goes on. It's 2 for a bad option or script, before any step runs, and 3 if output was lost.

## Quotes and comments
Blanks, which are spaces and tabs, separate words. Put a value in quotes if it has a blank, a quote or a backslash:

    paris: insert customers ann name="O'Brien" folder='C:\temp\new' "street=Apt #4"  # a comment

- Quotes must enclose a whole word, or all that follows its first `=`. Several pairs in a row join, as in `'it'"'"'s'`. Any other quote is a mistake, and so is a backslash outside quotes.
- Between single quotes, everything is kept. Between double quotes, a backslash is dropped if `"`, `\`, `$` or a backtick follows it, and that character is kept. Any other backslash stays.
- A line whose first word begins with an unquoted `#` is a comment. Later in a line, an unquoted `#` that begins a word starts a comment if a blank or the line's end follows it, and is otherwise a mistake. Inside a word, as in `x=#4`, it's ordinary text.

Each mistake makes a bad script, whose message gives the line and says to put the whole value in quotes. [Limits](#limits) has the slips that these rules can't catch.

## Reinserting a row
`reinsert` makes a new row with the name of a hidden or deleted one, and a copy of each column's winning value. Columns that are given replace the copied ones, and `COLUMN=` blanks a text or an optional reference. So if `o1` was hidden because its customer was deleted, this gives its values to an order of `ann`'s:

    paris: reinsert orders o1 customer=ann

From then on it's an ordinary insert. The old row stays as it was and keeps its children, and changes to it don't reach the new row. If it comes back, both are shown.

The node refuses if:
- It has no such row, or several rows have had that name. It then lists them, so that you can pick one, as in `o1@tokyo.1`.
- It already shows a row of that name in that table.
- A parent that's given is ambiguous, or it doesn't show one of the new row's parents, whether that's given or copied. For a copied one it names the column, so that you can give another parent, or blank it if it's optional.

## Which value wins
Each column is settled separately. Its inserted value has revision 0, and an update's revision is one more than that of the value that its node showed, even if the value is the same. The highest revision wins, and a tie goes to the node that was declared first.

An update of a column is *lost* if another won or its row isn't visible, unless another update of that column, or a deletion of that row, knew of it. `show` lists those last:

    Lost updates to customers ann:
      tokyo set city to "Osaka" (change tokyo.1), but change paris.3 won

## Which rows are visible
Only a reference's winning value counts, so a move can hide a row or free it. It never undoes the row's deletion.

1. A *clash* is a deletion of a parent and the insert or update that gave it a child, each made without knowing of the other.
2. A row is *hidden* if it has a clash on a `deletion-wins` reference, or a hidden parent.
3. Any other row is visible if nobody deleted it. If somebody did, it's *restored* for as long as a visible row points to it.

## Limits
Nothing is saved between runs, and a value can't have a line break.

The rules for quotes can't catch a slip that reads as something else:
- `x=Apt # 4` still has a comment, so x is `Apt` and the rest of the line is ignored.
- In `x='tis y=dogs'`, the apostrophes are a pair of quotes, so x is `tis y=dogs`.
- `x="\\server"` has an escape, so x is `\server`. Single quotes would keep both backslashes.

A write, or a message that brings changes, costs in proportion to the rows that it concerns, however large the tables are. A million rows on three nodes take about 10 s and 2.5 GB. But these cost more:
- A very high `--delay` multiplies the memory. 100,000 inserts on three nodes, with `tick 500` before and after, take 0.2 GB by default and 2.8 GB at 99.
- A `sync` during a cut is slow on hundreds of nodes. It takes about 16 s on 400, with two cut off together.
- A large deletion is slow if many nodes each make it. For a parent of 20,000 rows on 40 nodes, it takes 5 s if all delete it, and 1 s if one does.
- Each deletion of a row looks at every row that points to it, even a deleted one. So if you delete one row again and again, and restore it with a new child each time, twice the repeats take about four times as long: 0.1 s for 2,000, and 3 s for 10,000. Children on a `deletion-wins` reference cost several times as much.
- Adding, moving or freeing a child on a `deletion-wins` reference looks at every deletion of that parent. So does a `show`, on any reference, for each child that it gives in an explanation.
- It's slow to use one name many thousands of times, since each earlier time is looked at again.

## What's proved
The compiler proves these for every input. None of them says that the command can't crash, hang or run out of memory.

These hold for every node, after any inserts, updates, deletions and merges:
- No visible row points to a row that's missing, deleted without being restored, or hidden.
- The visible and hidden rows are exactly those that the [three rules](#which-rows-are-visible) give. So a restored parent has its ancestors, and a deleted row that no visible row needs stays deleted.
- Two nodes with the same changes have the same visible rows, hidden rows and values, in whatever order the changes came.
- A node's own insert is visible at once with its values. No other row comes, goes, is hidden or is freed, and no other value alters.
- A node's own deletion removes the row at once and makes none appear. Any other row that goes has lost a parent or had been restored.
- A deletion covers its row and the rows below it that the node showed, and no others.
- A node's own update shows at once, with the next revision, and alters no other value. No row appears, and only restored rows that are no longer needed go.
- In an updated column the highest revision wins, and a tie goes to the first node. A row's parents are just the winning values of its references.
- Each updated value is shown, was replaced or deleted by a node that knew of it, or is listed as lost. Only lost ones are listed.
- Each write makes one change, and whether it clashes is judged by exactly what its node knew of at the time.
- A node never loses or alters a change that it has taken in.
- Every restored or hidden row is explained, and no other row is. The reasons for a restored row name each of its deletions and each visible child. Those for a hidden row name each clash that it lost, each hidden parent and each of its own deletions.
- A node doesn't waste work by hiding a row and freeing it again, or the reverse, within one write or merge. That goes by the node's own account of what it hid and freed, and how long it takes is only tested.

These hold for any number of nodes, whatever the network loses, repeats, delays or cuts:
- Every node's copy of a change is just as its author made it.
- A node asks each of the others in turn for the changes that it lacks. A reply has all of those that the other node had, and the asker takes in all of it, however late it comes.
- When a `sync` ends, nodes that the network connects have the same changes, and the same values and visible and hidden rows.

These hold for a script's writes, though it's only tested that a step finds the right rows and passes on the values that you typed:
- A reference that you give in a write is read with the policy that you declared for its column. For an `insert`, it's also proved that the new row keeps that policy. For an `update` or a `reinsert`, that part is only tested.
- A reinserted row shows at once, with the old row's table and name. Each declared column has the value that's given, or else the old row's winning one. No other row comes, goes, is hidden or is freed, and no other value alters.
- Once a reinsert's row and given parents are found and its name is free, it's only refused if it would copy a parent that the node doesn't show. That refusal changes nothing.

The proofs rely on rows never pointing to each other in a circle. So the program puts the tables in order, parents first, and checks every write against that order as it runs. It's proved that writes which pass can't make a circle. Putting the tables in order is only tested.

## What's only tested
The tests have a *model*, which is a slow, separate version of the rules. Random runs on three to nine nodes are compared with it after each step. Random scripts on one to eight nodes, with mixed policies, are run through the command, and must print exactly what the model says. Those, the written examples and the scripts in test/ are the only checks of the following:
- Messages do get sent and delivered, so a `sync` ends, and a cut separates the right nodes. The largest test has forty nodes.
- No reason is false or printed twice. The reasons come in the right order, and say rightly how a child came to need its parent.
- A lost update is listed once, in order and with the right ending.
- A value is stored as it was typed, or else the script is refused. Every line of up to five awkward characters, and random longer ones, are compared with a grammar of the rules for quotes and comments.
- A script is read alike with any of the three line endings, and a blank reference in an insert is the same as one that's left out.
- The rest of a script is read and run rightly. Each declaration and step does what it says, no reference is dropped, and a name that's already shown is refused.
- What `show` prints is right. The proofs cover a node's rows, values, reasons and lost updates, but not the text that's made from them.
- A small step stays quick among 300,000 rows. So does an update among 100,000 children, restored ancestors or earlier updates, a reinsert among 100,000 hidden rows, and a merge beside a chain of 40,000 rows, with its changes in several orders.
- One row can be deleted and restored 2,000 times within 3 s, and 4,000 times within 12 s.

## Finding your way in the source
A script passes through these files in src/, in this order:

| Job | Where |
|-|-|
| Reading a script | main.stet takes the options and the text. words.stet splits a line into words, schema.stet reads the declarations, and script.stet reads the steps. |
| Running it | driver.stet finds the rows that each step names, and carries it out on cluster.stet, which holds all of the nodes. |
| Making a write | node.stet makes a change, change.stet says what one is, and history.stet keeps all that a node has. |
| Exchanging changes | gossip.stet asks other nodes for changes, replies.stet chooses which to send, and network.stet loses, repeats and delays the messages. |
| Settling rows | clash.stet finds the rows that lose a clash, and view.stet works out which are visible. children.stet lists each row's children, and queue.stet has parents judged first. |
| Settling values | updates.stet picks each column's winner, and outstanding.stet and lost.stet find the updates that were lost. |
| Printing | explain.stet finds why a row was restored or hidden, and report.stet puts the tables and the reasons into words. |

A claim stands on the function or the type that it's about. src/specs/ defines the terms for claims about a history, and src/proofs/ has the longer proofs.

A module's tests are beside it, and src/command/ has the tests of the whole command, by subject. src/model.tests and src/model_script.tests are the model. The scripts in test/ run the built program, mostly on large inputs. To check everything, run `stet prove --thorough` and then `stet test --thorough --scripts`.

NOTES.md has the rules that must always hold, and the choices that the spec left open.
