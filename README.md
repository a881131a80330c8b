# reach

A storage engine that knows which sites can reach which, over one-way links. It keeps every
reachable pair on disk with a supporting route, and each commit prints the pairs gained and lost.
Rules guard the pairs that matter, and a change can be rehearsed first.

Build it with `stet release --scripts -o out/reach`, and put `out` on your PATH.

```console
$ reach init net
$ reach run net <<END
add branch hub
add hub dc1
add dc1 dc2
add dc2 dc1
add branch dc2
commit
END
gained branch dc1
gained branch dc2
gained branch hub
gained dc1 dc2
gained dc2 dc1
gained hub dc1
gained hub dc2
commit 1: links +5 -0, pairs +7 -0, pairs doubted 0, sources rebuilt 4
$ reach route net branch dc1
branch -> hub -> dc1
$ reach remove net hub dc1
lost hub dc1
lost hub dc2
commit 2: links +0 -1, pairs +0 -2, pairs doubted 1, sources rebuilt 1
$ reach route net branch dc1
branch -> dc2 -> dc1
$ reach report net 2
lost hub dc1
lost hub dc2
commit 2: links +0 -1, pairs +0 -2
```

The hub lost both data centers, though they still link to each other. The branch's route to dc1 was
in doubt, and it found another.

## Commands

| Command | What it does |
|-|-|
| `init DB` | Makes an empty database in the folder DB, unless one is there |
| `add DB A B`, `remove DB A B` | Commits one change to the link from A to B |
| `require DB A B`, `forbid DB A B` | Commits the rule that A must reach B, or must not |
| `release DB A B` | Commits the removal of that pair's rule |
| `rename DB OLD NEW` | Commits a site's new name. Its earlier names still mean it |
| `run DB [SCRIPT]` | Carries out a script, or standard input, a line at a time |
| `try DB [SCRIPT]` | Does what `run` would, but saves nothing |
| `route DB A B` | Prints the stored route from A to B, or `no route` |
| `from DB A`, `to DB B` | Lists the sites that A reaches, or that reach B |
| `pairs DB`, `links DB`, `status DB` | Lists the pairs, lists the links, or counts them |
| `rules DB` | Lists the rules, with ` broken` after each that doesn't hold |
| `report DB [N]` | Prints commit N's report again, or the latest commit's |
| `verify DB` | Compares the stored pairs with a fresh traversal, and checks what `report` needs |
| `checkpoint DB` | Saves a snapshot now. That also happens by itself |
| `rebuild DB` | Derives every pair again from the links, which mends damaged pairs |

A script has the edits from `add` to `release`, which wait for a `commit`, a `commit force` or a
`rollback`, and also `rename` and the questions from `route` to `report`, all without DB. A line
that starts with `#` is a comment. Within a commit, the last edit of a link or of a pair's rule
decides, and questions see only what has been committed.

A script stops at its first mistake or refused commit, and its earlier commits stand. Edits that are
left at the end of the input are dropped, and that's a mistake too.

Lines end in LF or CRLF. The last one needs no ending, unless it's a `rename`: without its LF, that
may have been cut off, and is a mistake. So is a line with more text anywhere after a CR, even if a
space comes between them or the line is a comment.

A `remove` that names an unknown site is a mistake, and nothing of that commit is saved. A site is
known once a saved link or rule has named it, or an `add` that's waiting in the same commit has.
Removing a missing link between two known sites only gets a warning, since that can't be told from
a commit that's sent again. So a typo that spells another site's name still exits with 0, and the
link that was meant stays.

A crash, a full disk or a closed pipe can leave a commit saved with its report unfinished. To catch
up, ask `report` for each commit after the last one whose `commit N:` line you saw, up to the number
that `status` gives. The latest 1,000 commits can be reported. An older one is refused with exit
code 2, and so is one that a build without `report` had already put into a snapshot.

Writers take their turns in the order that they came, though two that start under a second apart may
go in either order. A `run` keeps its turn until it ends, and a writer that has waited for 10 s says
why. One that's killed holds nobody up, and needs no cleaning up after. Questions and `try` don't
wait in that line.

The exit code is 1 if the `route` command finds no route or the `rules` command a broken rule, 2 for
a mistake in the input, 3 if reading or writing failed, 4 if the database is damaged, and 5 if a
commit was refused for its rules. A closed pipe, as with `| head`, can end it with 141. That stops a
script too, though the commit that it was reporting stands.

## Rules and rehearsals

```console
$ reach require net branch dc1
commit 3: links +0 -0, pairs +0 -0, rules +1 -0, pairs doubted 0, sources rebuilt 0
$ reach remove net dc2 dc1
would break require branch dc1
$ reach remove net dc2 dc1 --force
lost branch dc1
lost dc2 dc1
broken require branch dc1
commit 4: links +0 -1, pairs +0 -2, pairs doubted 1, sources rebuilt 1
$ printf 'add hub dc1\ncommit\n' | reach try net
gained branch dc1
gained hub dc1
gained hub dc2
cleared require branch dc1
commit 5: links +1 -0, pairs +3 -0, pairs doubted 0, sources rebuilt 1
$ reach rules net
require branch dc1 broken
```

A pair has one rule at most. Its sites have to differ, and be known as for `remove`.

A commit is judged by the links and rules that it would leave. It's refused if a rule would be
broken that isn't broken now, including a new one. It then saves nothing, takes no number and stops
its script. To record a real outage, write `commit force`, or give `--force` to a command from `add`
to `release`. A rule that's already broken blocks nothing, and is `cleared` by the commit that
mends, releases or replaces it.

`try` works from the database as it was when it started, and its questions see its own commits. It
doesn't wait for a `run`, and once it has opened the files, no writer waits for it.

## Renaming a site

```console
$ reach rename net hub access
renamed hub access
commit 5: links +0 -0, pairs +0 -0, pairs doubted 0, sources rebuilt 0
$ reach route net branch hub
branch -> access
$ reach rename net dc1 hub
reach: hub is an earlier name of another site, access
```

The site keeps its links, pairs and rules, so a rename is never refused for a rule. It's a commit of
its own: in a script it commits at once, and is a mistake while edits are waiting.

Lists, routes, rules and new commits show the new name, and sort by it. The `report` of an earlier
commit keeps the names that it was first printed with.

Each earlier name still means that site, in any edit, question or rename. The site can take it back,
but no other site can ever have it, even if it was a typo.

## How it works

Each site has a tree of the sites that it reaches, in which each hangs from the last link of its
route. A commit visits only the sources that reach a changed link (src/view.stet). In each, it marks
whatever hung from a removed link, deletes all of that, and then looks for other support. If over
half of the tree is in doubt, or that search would cost more, it rebuilds the tree instead
(src/repair.stet).

A commit is judged by looking up the rules that it changes, and those of the pairs that it gains and
loses (src/rules.stet). So it takes no longer for the rules that it leaves alone.

Links, pairs and rules go by the sites' numbers, so a rename changes only the table of names
(src/sites.stet).

The folder has a `snapshot` of the names, pairs and rules, a `log` of the commits since, and a
`head` that says how much of the log counts. Replacing `head` is what commits (src/log.stet).
Writers take turns by locks on two empty files, `lock` and `queue` (src/writers.stet).

Opening a database loads the snapshot and replays the log. Once the replay would take about as long
as the loading, a commit saves a new snapshot before it prints its report (src/effort.stet). So
opening takes at most a few times what it does after a `rebuild`, or some tens of milliseconds more.

Reports aren't stored. Each snapshot first adds the links, rules and names that its commits changed
to `history-a` or `history-b`, which take turns and together hold about 2,000 commits at most
(src/history.stet). `report` undoes the later commits on today's links, rules and names, and
traverses from the sources that commit N affected. `try` copies the kept commits into memory as it
starts. Builds without `rename` can't read the commits and snapshots that this one writes.

Each file that's added to the folder gets the permissions of `head`, whatever the umask, and its
group if the user may set that (src/new_files.stet). `init` follows the umask, and files that exist
keep what they have. So `chmod 600 net/*` or `chmod 660 net/*` lasts.

A file that's whole can still be the wrong one, so the files are matched with each other. Each has a
checksum of every commit so far, and the log gets a stamp once a commit has taken effect. A file
from another database is refused, and so is a head that's older than the log or the snapshot.

`route` and `from` load the links and one source's pairs, and `links`, `rules` and `report` no
pairs. That takes milliseconds for thousands of sites, and 0.1 s for 250,000. The traversals of
`rules` then take at most about as long as one rebuild, and a report's as two, or four if its commit
changed rules. The other commands load every pair, at about 50 bytes of memory each: that took 0.6 s
for 9 million pairs (3,000 sites that all reach each other, over few links), and 8 s and 5 GB for
104 million. `run` loads them once, so keep one going for a stream of changes and questions. Other
writers wait until it ends.

## Limits

- Using a new name before its rename blocks that rename. After `add atm access`, `access` is another
  site for good, and `rename hub access` is refused.
- Resending an old rename undoes a later one, since it can't be told from taking a name back.
- Names may have invisible characters, so two sites can look the same. They may also begin with `#`:
  `add x #todo` links x to a new site.
- A database needs a folder of its own. Other files there can be overwritten.
- Many reports in a row are slow, since each is worked out afresh. Among 3,000 branches, 1,000 took
  over four minutes, where their commits had taken 5 s.
- A large full mesh is slow. With 2,500 sites that all link to each other, a command that loads
  every pair takes a minute.
- A job that reads a `run`'s output mustn't wait for another writer, as by calling `reach add`. That
  writer waits for the `run`, which may be waiting for the job to read.
- If a kill or a full disk stops a snapshot, the database can be slow to open until a later commit
  saves one.

## Wrong files that aren't noticed

These look just like a crash or a sound database, so even `verify` accepts them:
- **An older head, if the log has lost its later stamps.** The last stamp isn't synced, so a crash
  can lose it, and so can two failed commits in a row. Until the next commit, the head from just
  before that commit then passes for a commit that never finished. A head that's older still passes
  only if the log was cut back or spoiled too.
- **Files that were replaced together.** A whole older backup, or a whole other database, is a sound
  one. So are a head and a snapshot of the same commit, beside a log that hasn't got as far. To
  notice these, keep the last commit's number somewhere else, and compare it with `status`.
- **Files from the first build,** which had no stamps and no checksum of the history. They still
  load, but these checks only cover the commits that are made from now on. That build can't read
  what this one writes.

Copy a database, or put one back, as a whole folder, while nothing is writing to it. Don't copy it
by hard links, since the log and the history are changed in place. A `run` that finds other commits
in its folder stops with exit code 3, but it can't guard against a copy that lands in the middle of
a commit or a snapshot. The checksums are CRCs, which catch accidents and not forgery.

## What's proved, and what's tested

Most of the proofs say what a command does if it succeeds. Three things that the rules below rely on
are only tested:
- That valid input is accepted, and that the program finishes and doesn't panic.
- That scripts and the command line are read rightly, and that what they ask for is passed on to the
  proved code. That includes whether a commit is forced.
- That the right links, rules and names are written to the files, and read back from them.

Proved of the engine in memory, for any links and any change:
- The stored pairs are exactly those that have a route over the links.
- A loop that's cut off from a site never keeps itself reachable through its own links.

Proved of edits, commits and renames:
- The last edit of a link decides, whichever of its sites' names it uses. A rollback drops the
  edits, and only a commit changes the links. After a commit, the links are just those that the
  edits asked for, and just that change is sent to be saved. The same goes for rules, and an edit
  leaves its pair with one rule at most.
- A `remove` is refused exactly when it names an unknown site. So is an edit of a rule, which is
  also refused if its two sites are the same. A refused edit changes nothing, and a saved site is
  never forgotten. Telling whether a site is known is only tested.
- A commit is refused for its rules only if it isn't forced and would leave one newly broken. Every
  commit like that fails, and saves neither itself nor a snapshot. Its `would break` lines are just
  those rules, sorted.
- A commit's `broken` and `cleared` lines are exactly the change in which rules are broken, sorted.
- A commit's `gained` and `lost` lines are exactly the difference in what can be reached, by name,
  sorted, and with each pair once. So a pair that survives by another route is never printed as
  lost.
- A rename changes nothing about which sites reach which, or which rules there are or are broken. It
  gives its site the new name and changes no other's, and takes a number unless the site had that
  name. Just that rename is reported and sent to be saved, with no pair or rule.
- A rename with valid names is a mistake exactly when edits are waiting, OLD is no site's name, or
  another site has or has had NEW. It then changes nothing.
- A name never means two sites, and no statement makes it stop meaning its site.
- Except in `try`, a commit prints its report only after the log has been written and synced, and
  the head saved. The log, too, is stamped only after that.
- `try` saves no commit and no snapshot. It only reads, locks and syncs files. That locking them
  changes nothing is only tested.

Proved of `route`, `from`, `to` and `rules`, in a script and on the command line, by any of a site's
names:
- `route` prints a route between the sites that were named exactly when there is one, and it uses
  only links that exist. `from` and `to` print exactly the right sites, sorted, and each once.
- `rules` prints every rule, sorted, and marks just those that don't hold.

Proved of `report N`, if it's given the right changes for commit N and those since. Keeping those
changes intact and finding them again is only tested.
- Its `gained` and `lost` lines are exactly the difference in what could be reached just before that
  commit and just after it, sorted, and with each pair once. Its `broken` and `cleared` lines are
  exactly the change in which rules were broken.
- Each site is shown by the name that it had just after that commit.
- A snapshot is saved only after any new changes have been written to the history and synced. It
  lists at least 1,000 commits for `report`, or all that were kept if there are fewer.

Proved of recovery, from the point where the files have been decoded:
- It gives the snapshot's links, rules and names with each later commit applied in turn, as of the
  commit number in the head. Each name means the site that has it or has had it. That holds
  whether it loads every pair, one source's or none, and for `rebuild`.

Checked on every load: the checksums of what's read, that the files belong together, and that the
pairs read from the snapshot match its links. It's proved that only exact pairs pass that last
check, so the rules above hold after recovery too.

Also only tested:
- That the files give back the commits that were made and the earlier names, through kills, power
  cuts, a failing disk and commands that run at once, and that a flow of questions doesn't keep a
  commit waiting.
- That the latest 1,000 commits can be reported after all of those, that an unsaved one can't, and
  that the folder doesn't grow with the reports' length.
- That `try` prints what `run` would, doesn't wait for a `run`, keeps no writer waiting, and isn't
  disturbed by later commits and snapshots.
- That a saved commit can be sent again, and that a script saves nothing after a mistake or a
  refusal.
- That a valid script that's cut off at any byte saves only commits that the whole one would, and
  that a bare CR never hides a statement.
- That writers go in the order that they came, whichever of them are killed.
- That new files get the head's permissions and group, wherever a writer is killed.
- That damaged files are refused. The tests change each byte, and try every mixture of head, log and
  snapshot from eight moments in each of two databases, with and without the log's last stamp.
- That a running writer notices files that were changed under it. It goes by their sizes, times and
  inodes, and reads them again if those differ.
- Which names are valid, the messages, and the exit codes.
- What `pairs`, `links` and `status` print, and the counts on a report's last line. These, every
  report and every other answer are compared with a slow model (src/model.tests). The counts of
  doubts and rebuilds only have examples.
- That `verify`'s own traversal notices wrong pairs. It's a second opinion, since the check on
  loading refuses them first.
- When a tree is rebuilt, when a snapshot is taken, how long opening, a removal or a rename takes,
  and that 10,000 rules don't slow commits and questions.
