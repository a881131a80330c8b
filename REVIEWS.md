# Reviews

## 2027-01-07, of commit 6da2fb3

I found one bug, of speed, and no wrong answer or lost data beyond the gaps listed below.

### Bug: after a link has flapped, commands take minutes

3,000 branches link to a hub and back, and a standby hub links to each branch. The link from the hub
to the standby then goes down and up 600 times.

```sh
reach init net
{ for i in $(seq 3000); do printf "add b$i hub\nadd hub b$i\nadd standby b$i\n"; done
  printf 'add hub standby\ncommit\n'; } | reach run net > /dev/null
time reach status net           # 0.4 s
for i in $(seq 600); do printf 'remove hub standby\ncommit\nadd hub standby\ncommit\n'; done |
  reach run net > /dev/null     # 0.2 s for each commit
time reach status net           # 3 min 43 s
time reach remove net b1 hub    # 3 min 42 s
```

**The right answer** takes a second or so. The links and the pairs are just what they were at the
first `status`. README.md gives 0.6 s for loading this many pairs, and says that snapshots happen by
themselves. The owner's ticket on reports names a flapping hub as a real case.

**The program** answered rightly, but each command took as long as all 1,200 commits had together,
with no warning. So the `lost` lines of a real outage came almost four minutes late. After a
`rebuild`, which took 0.3 s, `status` took 0.5 s.

It's quicker to see with 2,045 branches and 400 flaps. `status` then went from 0.2 s to 60 s, and a
`rename` after it took 60 s too. `route` stayed fast.

### For the owner to decide

I saw each of these. They could hurt a user, but an owner could have wanted them.
- **A script that's cut off inside a `rename` commits the wrong name.** If a feed dies partway
  through `rename hub access`, as in `printf 'rename hub acc' | reach run net`, the site is renamed
  `acc`, the exit code is 0, and no other site can ever have that name. Edits that are cut off are
  dropped. Should a `rename` need its line's end?
- **A feed that uses the new name too early blocks the rename for good.** After `add atm access`,
  `rename hub access` is refused, even once that link is removed. Nothing drops or merges a site.
- **An old rename that's sent again undoes a later one.** After `rename hub n1` and `rename n1 n2`,
  sending the first again prints `renamed n2 n1`. It can't be told from taking a name back.
- **A name may have invisible characters.** `dc` followed by a zero-width space (U+200B) was
  accepted as the hub's new name while another site was `dc`, so the two look the same in lists.
- **A `#` after the start of a line is part of a name.** `add x #todo` links x to a new site.
- **`verify` can't be made to pass once a history file is lost.** It still exits with 4 after a
  `rebuild`. NOTES.md says that this lasts until the lost commits are too old to be reported.
- **A backup made by hard links (`cp -al`) is ruined by the original's next commit.** It's then
  refused as damaged. README.md warns of this, but nothing shows it until the backup is needed.
- **An older head passes if the log's last stamp is lost too,** as the owner has accepted. That now
  undoes a rename as well: `verify` said `ok`, and the new name could be given to another site.
- **Two things are slow with very many sites.** `verify` took 8 s for a million and 41 s for two
  million, where `rebuild` took 1.5 s. Among 255,000, a script of 5,000 `to` questions took 5 s,
  and one of 5,000 `from` questions 0.2 s.

### What I tried that held

- About 950,000 random statements through `run` and `try` on 483 databases, against a model of my
  own. They had renames, earlier names, rules, refusals, mistakes, reports, snapshots and rebuilds.
  Most of the databases were begun by the build from before `rename`.
- 300 kills of two competing writers over 6,769 commits, with questions, `verify` and `try` running
  beside them. No reported commit or name was lost, and the latest 1,000 reports matched.
- Each byte of each file of a database with renames changed, and each file cut at every length.
  Every answer was right, or refused with exit code 4.
- Empty, invalid and non-ASCII names, and ones that look like options, comments or statements. CRLF,
  a byte-order mark, and extreme report numbers.
- A folder that's replaced under a `run` or reached by a link, a closed or full output, and piping
  `links` back into `run`.
- A full mesh of 1,000 sites, which loads in 4 s.

## 2027-01-07, a second review, of commit 790e428

The code is the same as for the review above, so its bug is still open. I looked where it didn't,
and found one more bug, of waiting. I saw no lost commit, and no wrong answer from the saved links.

### Bug: a waiting commit is passed over for minutes by later ones

A `remove` arrives while a `run` has the database. Just before that `run` ends, three feeds start to
send one command after another. Each of those takes 0.4 s.

```sh
reach init net
{ for i in $(seq 3000); do printf "add b$i hub\nadd hub b$i\n"; done; echo commit; } |
  reach run net > /dev/null
sleep 60 | reach run net & sleep 1
{ time reach remove net b9 hub | tail -1; touch done; } &
sleep 58
for b in b1 b2 b3; do
  until [ -e done ]; do reach add net $b b8; reach remove net $b b8; done > /dev/null &
done; wait
```

**The right answer** is that the `remove` commits within a few seconds of the `run`'s end. It was
first in line, and there were never more than three other writers. NOTES.md says that writers take
turns, and README.md that other writers wait until the `run` ends.

**The program** made it commit 592, four minutes after the `run` had ended, so 590 later commits
went ahead of its 3,000 `lost` lines. The wait is a matter of chance. In the two other tries it was
200 commits and 81 s, and with only two feeds, 185 commits and 74 s. Its one message said to "end
the run that has" the lock, and spoke of WASI and of removing a file.

It doesn't need a `run`. Beside eight such feeds, most of 82 `remove` commands took under 5 s, but
three took 52 s, 60 s and 125 s. Beside four feeds, the worst of 100 took 53 s.

### For the owner to decide

I saw each of these. They could hurt a user, but an owner could have wanted them.
- **Commands that wait can commit in the wrong order, and leave a live link recorded as down.**
  While a `run` has the database, start `remove net hub dc` in the background, and 28 s later
  `add net hub dc`. When the `run` ended 1 s after that, the `add` went first and printed
  `nothing to commit`, the `remove` followed, and `route` then said `no route`. That happened 20
  times out of 20, and 16 out of 20 with 5 s between them. No order is promised for commands that
  overlap, but README.md advises keeping a `run` going. Should writers go in the order they came?
- **Catching up by `report` is about 50 times as slow as the commits were.** With 3,000 branches on
  two of 30 hubs each, 1,000 commits of one link took 5 s. A script of their 1,000 reports took
  4 min 26 s, though none had a pair in it. README.md gives the cost of one report.
- **A large full mesh takes a minute for most commands.** With 2,500 sites that all link to each
  other, `status` and a `remove` each took 58 s. That's 6 million pairs, and README.md's 0.6 s for
  9 million doesn't say that it needs few links. `route` took 0.5 s.
- **A job that answers a `run`'s `lost` lines with `reach add` can hang.** With 20,000 such lines in
  the pipe, the `run` waited for the job to read, and the `add` for the `run`, until I ended them.
- **A script whose lines end in a bare CR is ignored if it starts with a comment.**
  `printf '# c\radd q r\rcommit\r' | reach run net` prints nothing, saves nothing and exits with 0.
- **`init` accepts a folder that has other files.** A file of mine named `history-a` was overwritten
  by the first snapshot, and so was a `log` that I put there before the first commit.
- **A new file's permissions don't follow the database's.** After `chmod 600 net/*`, the first
  snapshot was readable by everyone. In a group's database, a first snapshot under `umask 077` was
  readable only by its owner, though every question needs it.

### What I tried that held

- 2,537 faults in the built program's system calls, across 11 commands and scripts: I/O errors, a
  full disk, interruptions and kills. None lost a reported commit, gave a wrong answer or
  left a temporary file past the next snapshot.
- 1,500 databases passed up through a random choice of four earlier builds, the first included, and
  then this one. They had 11,636 commits, among snapshots, rebuilds and kills, and their pairs and
  reports matched a fresh traversal.
- 200 commits on each of eight shapes of network, such as a ring, a grid, many hubs and 200,000
  branches. `status` took under 5 s afterward on all of them.
- A `run` of 95,801 commits beside 38,592 questions and `verify`s. None failed or took over 11 ms,
  the `run`'s memory didn't grow, and the folder ended at under 200 KB.
- Folders with odd or non-UTF-8 names, `..` after a link, a link switched under a `run`, and one
  database inside another. A database's file that links out of its folder is refused.
- Closed and non-blocking standard streams, UTF-16 scripts, misspelled options and a name of 5 MB.
