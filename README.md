# reach

A storage engine that knows which sites can reach which, over one-way links. It keeps every
reachable pair on disk with a supporting route, and each commit prints the pairs gained and lost.

Build it with `stet release --scripts -o out/reach`, and put `out` on your PATH.

```console
$ reach init net
$ reach run net <<END
add branch hub
add hub dc1
add dc1 dc2
add dc2 dc1
add branch dc2
commit
END
gained branch dc1
gained branch dc2
gained branch hub
gained dc1 dc2
gained dc2 dc1
gained hub dc1
gained hub dc2
commit 1: links +5 -0, pairs +7 -0, pairs doubted 0, sources rebuilt 4
$ reach route net branch dc1
branch -> hub -> dc1
$ reach remove net hub dc1
lost hub dc1
lost hub dc2
commit 2: links +0 -1, pairs +0 -2, pairs doubted 1, sources rebuilt 1
$ reach route net branch dc1
branch -> dc2 -> dc1
```

The hub lost both data centers, though they still link to each other. The branch's route to dc1 was
in doubt, and it found another.

## Commands

| Command | What it does |
|-|-|
| `init DB` | Makes an empty database in the folder DB, unless one is there |
| `add DB A B`, `remove DB A B` | Commits one change to the link from A to B |
| `run DB [SCRIPT]` | Carries out a script, or standard input, a line at a time |
| `route DB A B` | Prints the stored route from A to B, or `no route` |
| `from DB A`, `to DB B` | Lists the sites that A reaches, or that reach B |
| `pairs DB`, `links DB`, `status DB` | Lists the pairs, lists the links, or counts them |
| `verify DB` | Compares the stored pairs with a fresh traversal |
| `checkpoint DB` | Saves a snapshot now. That also happens by itself |
| `rebuild DB` | Derives every pair again from the links, which mends damaged pairs |

A script has `add A B` and `remove A B`, which wait for a `commit` or a `rollback`, and the
questions from `route` to `status`, without DB. A line that starts with `#` is a comment.

The exit code is 1 if the `route` command finds no route, 2 for a mistake in the input, 3 if reading
or writing failed, and 4 if the database is damaged.

## How it works

Each site has a tree of the sites that it reaches, in which each hangs from the last link of its
route. A commit visits only the sources that reach a changed link (src/view.stet). In each, it marks
whatever hung from a removed link, deletes all of that, and then looks for other support. If over
half of the tree is in doubt, it rebuilds the tree instead (src/repair.stet).

The folder has a `snapshot` of the pairs, a `log` of the commits since, and a `head` that says how
much of the log counts. Replacing `head` is what commits (src/log.stet).

`route` and `from` load one source's pairs, and `links` none, so they take milliseconds. The other
commands load every pair, at about 50 bytes of memory each: that took 0.6 s for 9 million pairs
(3,000 sites that all reach each other), and 8 s and 5 GB for 104 million. `run` loads them once, so
keep one going for a stream of changes and questions.

## What's proved, and what's tested

Proved, for any links and any change, of the engine in memory whenever it gives an answer:
- The stored pairs are exactly those that have a route over the links.
- No site outside a loop, or any other group, has a pair into it unless a link leads in.
- The pairs gained and lost are exactly the difference between before and after, so a pair that
  survives by another route is never among the lost.
- A route is found exactly when there is one, and it uses only links that exist.

It's also proved that a commit's report is printed only after its log has been synced and the call
that saves its head has succeeded.

Checked on every load: the files' checksums, and that the pairs read from the snapshot match its
links. It's proved that only exact pairs pass that check, so the rules above hold after recovery too.

Only tested:
- That recovery gives back the links that were committed, through kills, power cuts, a failing disk
  and commands that run at once, and that damaged files are refused.
- Reading scripts, turning edits into a commit, naming the sites, and printing each pair just once.
- When a tree is rebuilt and when a snapshot is taken.
- That the program finishes, and doesn't panic.
