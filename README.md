# reach

`reach` is a command-line database for a team that records one-way links among its sites, such as
branches, hubs and data centers, and needs to know who can still reach what. You commit changes to
the links, and it prints each pair of sites that has gained or lost a route. It keeps every
reachable pair on disk with a route that supports it. You can also set rules that guard the pairs
that matter, and rehearse a change before you make it.

It's proved to find the right pairs and routes for the links that it has loaded. Keeping those safe
on disk is mostly only tested. [The last section](#whats-proved-and-whats-tested) says more.

## Getting started

Build the program with `stet release -o out/reach`, and put the folder `out` on your PATH. Then try
this in an empty folder. It makes a database named `net`, adds five links in one commit, and removes
one of them in another.

```console
$ reach init net
$ reach run net <<END
add branch hub
add hub dc1
add dc1 dc2
add dc2 dc1
add branch dc2
commit
END
gained branch dc1
gained branch dc2
gained branch hub
gained dc1 dc2
gained dc2 dc1
gained hub dc1
gained hub dc2
commit 1: links +5 -0, pairs +7 -0, pairs doubted 0, sources rebuilt 4
$ reach route net branch dc1
branch -> hub -> dc1
$ reach remove net hub dc1
lost hub dc1
lost hub dc2
commit 2: links +0 -1, pairs +0 -2, pairs doubted 1, sources rebuilt 1
$ reach route net branch dc1
branch -> dc2 -> dc1
$ reach report net 2
lost hub dc1
lost hub dc2
commit 2: links +0 -1, pairs +0 -2
```

The hub lost both data centers, though they still link to each other. The branch lost nothing, since
it has another route to dc1. What a commit prints is called its report. The last line counts the
changes, and then the work: the pairs whose routes were in doubt and had to be looked for again, and
the sources, or starting sites, whose pairs were all worked out afresh.

## Commands

| Command | What it does |
|-|-|
| `init DB` | Makes an empty database in the folder DB, unless one is there |
| `add DB A B`, `remove DB A B` | Commits one change to the link from A to B |
| `require DB A B`, `forbid DB A B` | Commits the rule that A must reach B, or must not |
| `release DB A B` | Commits the removal of that pair's rule |
| `rename DB OLD NEW` | Commits a site's new name. Its earlier names still mean it |
| `run DB [SCRIPT]` | Carries out a script, or standard input, a line at a time |
| `try DB [SCRIPT]` | Does what `run` would, but saves nothing |
| `route DB A B` | Prints the stored route from A to B, or `no route` |
| `from DB A`, `to DB B` | Lists the sites that A reaches, or that reach B |
| `pairs DB`, `links DB`, `status DB` | Lists the pairs, lists the links, or counts them |
| `rules DB` | Lists the rules, with ` broken` after each that doesn't hold |
| `report DB [N]` | Prints commit N's report again, or the latest commit's |
| `verify DB` | Compares the stored pairs with a fresh traversal, and checks what `report` needs |
| `checkpoint DB` | Saves a snapshot now. That also happens by itself |
| `rebuild DB` | Derives every pair again from the links, which mends damaged pairs |

The exit code is 1 if the `route` command finds no route or the `rules` command a broken rule, 2 for
a mistake in the input, 3 if reading or writing failed, 4 if the database is damaged, and 5 if a
commit was refused for its rules. A closed pipe, as with `| head`, can end it with 141. That stops a
script too, though the commit that it was reporting stands.

### Scripts

A script has one statement on each line, written like a command but without DB. The edits from `add`
to `release` wait for a `commit`, a `commit force` or a `rollback`. Within a commit, the last edit
of a link or of a pair's rule decides. A script can also have `rename`, and the questions from
`route` to `report`, which see only what has been committed. A line that starts with `#` is a
comment.

A script stops at its first mistake or refused commit, and its earlier commits stand. Edits that are
left at the end of the input are dropped, and that's a mistake too.

Lines end in LF or CRLF. The last one needs no ending, unless it's a `rename`: without its LF, that
may have been cut off, and is a mistake. So is a line with more text anywhere after a CR, even if a
space comes between them or the line is a comment.

### Mistyped removals

A `remove` that names an unknown site is a mistake, and nothing of that commit is saved. A site is
known once a saved link or rule has named it, or an `add` that's waiting in the same commit has.
Removing a missing link between two known sites only gets a warning, since that can't be told from
a commit that's sent again. So a typo that spells another site's name still exits with 0, and the
link that was meant stays.

### Catching up on reports

A crash, a full disk or a closed pipe can leave a commit saved with its report unfinished. To catch
up, ask `report` for each commit after the last one whose `commit N:` line you saw, up to the number
that `status` gives. The latest 1,000 commits can be reported. An older one is refused with exit
code 2.

### Several commands at once

Writers take their turns in the order that they came, though two that start under a second apart may
go in either order. A `run` keeps its turn until it ends, and a writer that has waited for 10 s says
why. One that's killed holds nobody up, and needs no cleaning up after. Questions and `try` don't
wait in that line.

## Rules and rehearsals

A rule says that one site must reach another, or must not, and a commit that would break it is
refused. `try` rehearses a script without saving anything. The examples go on with the same `net`.

```console
$ reach require net branch dc1
commit 3: links +0 -0, pairs +0 -0, rules +1 -0, pairs doubted 0, sources rebuilt 0
$ reach remove net dc2 dc1
would break require branch dc1
$ reach remove net dc2 dc1 --force
lost branch dc1
lost dc2 dc1
broken require branch dc1
commit 4: links +0 -1, pairs +0 -2, pairs doubted 1, sources rebuilt 1
$ printf 'add hub dc1\ncommit\n' | reach try net
gained branch dc1
gained hub dc1
gained hub dc2
cleared require branch dc1
commit 5: links +1 -0, pairs +3 -0, pairs doubted 0, sources rebuilt 1
$ reach rules net
require branch dc1 broken
```

A pair has one rule at most. Its sites have to differ, and be known as for `remove`.

A commit is judged by the links and rules that it would leave. It's refused if a rule would be
broken that isn't broken now, including a new one. It then saves nothing, takes no number and stops
its script. To record a real outage, write `commit force`, or give `--force` to a command from `add`
to `release`. A rule that's already broken blocks nothing, and is `cleared` by the commit that
mends, releases or replaces it.

`try` works from the database as it was when it started, and its questions see its own commits. It
doesn't wait for a `run`, and once it has opened the files, no writer waits for it.

## Renaming a site

A site can be given a new name, and its old one goes on working.

```console
$ reach rename net hub access
renamed hub access
commit 5: links +0 -0, pairs +0 -0, pairs doubted 0, sources rebuilt 0
$ reach route net branch hub
branch -> access
$ reach rename net dc1 hub
reach: hub is an earlier name of another site, access
```

The site keeps its links, pairs and rules, so a rename is never refused for a rule. It's a commit of
its own: in a script it commits at once, and is a mistake while edits are waiting.

Lists, routes, rules and new commits show the new name, and sort by it. The `report` of an earlier
commit keeps the names that it was first printed with.

Each earlier name still means that site, in any edit, question or rename. The site can take it back,
but no other site can ever have it, even if it was a typo.

## How it works

A statement goes through src/session.stet, which keeps the waiting edits in a draft, plans a commit
from them, applies it in memory, and then has it saved and reported.

Each site has a tree of the sites that it reaches, in which each hangs from the last link of its
route. A commit visits only the sources that reach a changed link (src/view.stet). In each, it marks
whatever hung from a removed link, deletes all of that, and then looks for other support. If over
half of the tree is in doubt, or that search would cost more, it rebuilds the tree instead
(src/repair.stet).

A commit is judged by looking up the rules that it changes, and those of the pairs that it gains and
loses (src/rules.stet). So it takes no longer for the rules that it leaves alone.

Links, pairs and rules go by the sites' numbers, so a rename changes only the table of names
(src/sites.stet).

The folder has a `snapshot` of the names, pairs and rules, a `log` of the commits since, and a
`head` that says how much of the log counts. Replacing `head` is what commits (src/log.stet).
Writers take turns by locks on two empty files, `lock` and `queue`. src/store.stet lists all of the
locks.

Opening a database loads the snapshot and replays the log. Once the replay would take about as long
as the loading, a commit saves a new snapshot before it prints its report (src/effort.stet). So
opening takes at most a few times what it does after a `rebuild`, or some tens of milliseconds more.

Reports aren't stored. Each snapshot first adds the links, rules and names that its commits changed
to `history-a` or `history-b`, which alternate and together hold about 2,000 commits at most
(src/history.stet). `report` undoes the later commits on today's links, rules and names, and
traverses from the sources that commit N affected. `try` copies the kept commits into memory as it
starts.

Each file that's added to the folder gets the permissions of `head`, whatever the umask, and its
group if the user may set that (src/new_files.stet). `init` follows the umask, and files that exist
keep what they have. So `chmod 600 net/*` or `chmod 660 net/*` lasts.

A file that's whole can still be the wrong one, so the files are matched with each other. Each has a
checksum of every commit so far, and the log gets a stamp once a commit has taken effect. A file
from another database is refused, and so is a head that's older than the log or the snapshot.

`route` and `from` load the links and one source's pairs, and `links`, `rules` and `report` no
pairs. That takes milliseconds for thousands of sites, and 0.1 s for 250,000. The traversals of
`rules` then take at most about as long as one rebuild, and a report's as two, or four if its commit
changed rules. The other commands load every pair, at about 50 bytes of memory each: that took 0.6 s
for 9 million pairs (3,000 sites that all reach each other, over few links), and 8 s and 5 GB for
104 million. `run` loads them once, so keep one going for a stream of changes and questions. Other
writers wait until it ends.

## Limits

- Using a new name before its rename blocks that rename. After `add atm access`, `access` is another
  site for good, and `rename hub access` is refused.
- Resending an old rename undoes a later one, since it can't be told from taking a name back.
- Names may have invisible characters, so two sites can look the same. They may also begin with `#`:
  `add x #todo` links x to a new site.
- A database needs a folder of its own. Other files there can be overwritten.
- Many reports in a row are slow, since each is worked out afresh. Among 3,000 branches, 1,000 took
  over four minutes, where their commits had taken 5 s.
- A large full mesh is slow. With 2,500 sites that all link to each other, a command that loads
  every pair takes a minute.
- A job that reads a `run`'s output mustn't wait for another writer, as by calling `reach add`. That
  writer waits for the `run`, which may be waiting for the job to read.
- If a kill or a full disk stops a snapshot, the database can be slow to open until a later commit
  saves one.

## Wrong files that aren't noticed

These look just like a crash or a sound database, so even `verify` accepts them:
- **An older head, if the log has lost its later stamps.** The last stamp isn't synced, so a crash
  can lose it, and so can two failed commits in a row. Until the next commit, the head from just
  before that commit then passes for a commit that never finished. A head that's older still passes
  only if the log was cut back or spoiled too.
- **Files that were replaced together.** A whole older backup, or a whole other database, is a sound
  one. So are a head and a snapshot of the same commit, beside a log that hasn't got as far. To
  notice these, keep the last commit's number somewhere else, and compare it with `status`.

Copy a database, or put one back, as a whole folder, while nothing is writing to it. Don't copy it
by hard links, since the log and the history are changed in place. A `run` that finds other commits
in its folder stops with exit code 3, but it can't guard against a copy that lands in the middle of
a commit or a snapshot. The checksums are CRCs, which catch accidents and not forgery.

## Databases from earlier builds

A database from any earlier build still opens and can be changed, with these differences:
- A commit can't be reported if a build without `report` had already put it into a snapshot. It's
  refused as one that's too old is.
- The first build wrote no stamps and no checksum of the commits. So the checks that a database's
  files belong together only cover the commits that later builds have made.
- You can't go back to a build without `rename`, since it can't read the commits and snapshots that
  this one writes.

## What's proved, and what's tested

The short answer is that the reasoning is proved, and the reading, saving and waiting are mostly
only tested. For any links that the program has loaded, it's proved that the pairs are exactly the
reachable ones, and that routes, the pairs and rules in a report, and refusals are right. It's only
tested that your input is understood, that the files give back what was committed whatever fails,
that commands can run at once, and that it's all fast enough.

`stet prove` checks the proofs, and `stet test --scripts` runs the tests. Those of the whole command
are in src/scenarios/, by subject, and those of the built program's speed and size are in test/.

### Proved

Most of these say what a command does if it succeeds, given the right statement and the right data.

- **Pairs.** The stored pairs are exactly those that have a route over the links. So a loop that's
  cut off from a site never keeps itself reachable.
- **Questions.** `route` prints a route between the sites that were named exactly when there is one,
  and uses only links that exist. `from` and `to` print exactly the right sites, and `rules` prints
  every rule and marks just those that don't hold. Those lists are sorted, with no repeats.
- **Edits.** The last edit of a link or of a pair's rule decides, whichever of the sites' names it
  uses. A rollback drops the edits. Only a commit changes the links and rules, and just the change
  that the edits asked for is made and sent to be saved.
- **Mistaken edits.** A `remove` is refused exactly when it names an unknown site. So is an edit of
  a rule, which is also refused if its two sites are the same. A refused edit changes nothing, and a
  saved site is never forgotten. Telling whether a site is known is only tested.
- **Refusals.** A commit is refused for its rules only if it isn't forced and would leave one newly
  broken. Every commit like that fails and saves nothing. Its `would break` lines are just those
  rules.
- **Reports.** The `gained` and `lost` lines are exactly the difference in what can be reached, so a
  pair that survives by another route is never printed as lost. The `broken` and `cleared` lines are
  exactly the change in which rules are broken. Each kind is sorted, and has no repeats.
- **Reports that are printed again.** The same holds for `report N`, with the names that the sites
  had just after that commit, if it's given the right changes for that commit and those since.
- **Renames.** A rename gives its site the new name, and changes nothing about other sites' names,
  which sites reach which, or the rules. Just that rename is reported and sent to be saved, and it
  takes a number unless the site had that name. With valid names, it's a mistake exactly when edits
  are waiting, OLD is no site's name, or another site has or has had NEW. It then changes nothing.
- **Names.** A name never means two sites, and no statement makes it stop meaning its site.
- **The order of saving.** Except in `try`, a commit prints its report only after the log has been
  written and synced, and the head saved. The log, too, is stamped only after that. A snapshot is
  saved only after any new changes have been synced to the history, and it lists at least 1,000
  commits for `report`, or all that were kept if there are fewer.
- **Rehearsals.** `try` saves no commit and no snapshot. It only reads, locks and syncs files.
- **Recovery.** Once the files have been decoded, every way of loading them gives the snapshot's
  links, rules and names with each later commit applied in turn, as of the commit in the head.

Every load checks the checksums of what it reads, that the files belong together, and that the pairs
read from the snapshot match its links. It's proved that only exact pairs pass that last check, so
the rules above hold after recovery too.

### Only tested

- **Input.** Valid input is accepted, and the program finishes without a panic. Scripts and the
  command line are read rightly and passed on to the proved code, including whether a commit is
  forced. A script saves nothing after a mistake or a refusal, one that's cut off at any byte saves
  only commits that the whole one would, and a bare CR never hides a statement. A saved commit can
  be sent again.
- **Other output.** The messages, the exit codes and which names are valid have examples, and so do
  the counts of doubts and rebuilds. What `pairs`, `links` and `status` print, and the other counts
  in a report, are compared with a slow model (src/model.tests), as is every other answer.
- **The files.** They give back the links, rules and names that were committed, through kills, power
  cuts, a failing disk and commands that run at once. After all of those, the latest 1,000 commits
  can be reported, and an unsaved one can't. The folder doesn't grow with the reports' length, and
  new files get the head's permissions and group.
- **Damage.** Damaged files are refused. The tests change each byte, and try every mixture of head,
  log and snapshot from eight moments in each of two databases, with and without the log's last
  stamp. A running writer notices changed files by their sizes, times and inodes. `verify`'s own
  traversal notices wrong pairs, though the check on loading refuses them first.
- **Waiting.** Writers go in the order that they came, whichever of them are killed, and a flow of
  questions doesn't keep a commit waiting.
- **Rehearsals.** `try` prints what `run` would, and its locks change no file. It doesn't wait for a
  `run`, keeps no writer waiting, and isn't disturbed by later commits and snapshots.
- **Speed.** The tests cover when a tree is rebuilt, when a snapshot is taken, how long opening, a
  removal or a rename takes, and that 10,000 rules don't slow commits and questions.
