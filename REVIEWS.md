# Reviews

## 2027-01-07, of commit 6da2fb3

I found one bug, of speed, and no wrong answer or lost data beyond the gaps listed below.

### Bug: after a link has flapped, commands take minutes

3,000 branches link to a hub and back, and a standby hub links to each branch. The link from the hub
to the standby then goes down and up 600 times.

```sh
reach init net
{ for i in $(seq 3000); do printf "add b$i hub\nadd hub b$i\nadd standby b$i\n"; done
  printf 'add hub standby\ncommit\n'; } | reach run net > /dev/null
time reach status net           # 0.4 s
for i in $(seq 600); do printf 'remove hub standby\ncommit\nadd hub standby\ncommit\n'; done |
  reach run net > /dev/null     # 0.2 s for each commit
time reach status net           # 3 min 43 s
time reach remove net b1 hub    # 3 min 42 s
```

**The right answer** takes a second or so. The links and the pairs are just what they were at the
first `status`. README.md gives 0.6 s for loading this many pairs, and says that snapshots happen by
themselves. The owner's ticket on reports names a flapping hub as a real case.

**The program** answered rightly, but each command took as long as all 1,200 commits had together,
with no warning. So the `lost` lines of a real outage came almost four minutes late. After a
`rebuild`, which took 0.3 s, `status` took 0.5 s.

It's quicker to see with 2,045 branches and 400 flaps. `status` then went from 0.2 s to 60 s, and a
`rename` after it took 60 s too. `route` stayed fast.

### For the owner to decide

I saw each of these. They could hurt a user, but an owner could have wanted them.
- **A script that's cut off inside a `rename` commits the wrong name.** If a feed dies partway
  through `rename hub access`, as in `printf 'rename hub acc' | reach run net`, the site is renamed
  `acc`, the exit code is 0, and no other site can ever have that name. Edits that are cut off are
  dropped. Should a `rename` need its line's end?
- **A feed that uses the new name too early blocks the rename for good.** After `add atm access`,
  `rename hub access` is refused, even once that link is removed. Nothing drops or merges a site.
- **An old rename that's sent again undoes a later one.** After `rename hub n1` and `rename n1 n2`,
  sending the first again prints `renamed n2 n1`. It can't be told from taking a name back.
- **A name may have invisible characters.** `dc` followed by a zero-width space (U+200B) was
  accepted as the hub's new name while another site was `dc`, so the two look the same in lists.
- **A `#` after the start of a line is part of a name.** `add x #todo` links x to a new site.
- **`verify` can't be made to pass once a history file is lost.** It still exits with 4 after a
  `rebuild`. NOTES.md says that this lasts until the lost commits are too old to be reported.
- **A backup made by hard links (`cp -al`) is ruined by the original's next commit.** It's then
  refused as damaged. README.md warns of this, but nothing shows it until the backup is needed.
- **An older head passes if the log's last stamp is lost too,** as the owner has accepted. That now
  undoes a rename as well: `verify` said `ok`, and the new name could be given to another site.
- **Two things are slow with very many sites.** `verify` took 8 s for a million and 41 s for two
  million, where `rebuild` took 1.5 s. Among 255,000, a script of 5,000 `to` questions took 5 s,
  and one of 5,000 `from` questions 0.2 s.

### What I tried that held

- About 950,000 random statements through `run` and `try` on 483 databases, against a model of my
  own. They had renames, earlier names, rules, refusals, mistakes, reports, snapshots and rebuilds.
  Most of the databases were begun by the build from before `rename`.
- 300 kills of two competing writers over 6,769 commits, with questions, `verify` and `try` running
  beside them. No reported commit or name was lost, and the latest 1,000 reports matched.
- Each byte of each file of a database with renames changed, and each file cut at every length.
  Every answer was right, or refused with exit code 4.
- Empty, invalid and non-ASCII names, and ones that look like options, comments or statements. CRLF,
  a byte-order mark, and extreme report numbers.
- A folder that's replaced under a `run` or reached by a link, a closed or full output, and piping
  `links` back into `run`.
- A full mesh of 1,000 sites, which loads in 4 s.
