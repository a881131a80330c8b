# Notes

## Rules that must always hold
1. The stored pairs are exactly those that a fresh traversal of the links finds, after every commit
   and after recovery. So a loop that's cut off from a site never keeps itself reachable.
2. Every route that's shown runs over links that exist now.
3. A commit's report has exactly the pairs that it gained and lost, and exactly the change in which
   rules are broken, both when it's first printed and whenever it's printed again. So a pair that
   survives by another route is never reported as lost.
4. A commit happens completely or not at all, and once it has been reported, no crash or other
   writer loses it.
5. A commit that was saved can be reported, even if the program died right after saving it, for as
   long as it's among the latest 1,000. A commit that wasn't saved never can.
6. Sending a saved commit again is never a mistake, though the rules judge it like any other. The
   owner has accepted one exception: a commit that an earlier build saved with a mistyped `remove`.
7. A commit is refused for its rules exactly when it isn't forced and would leave one newly broken.
8. A refused commit, and anything in `try`, leaves the database as it was.
9. A rename changes nothing about which sites reach which, or which rules are broken.
10. A name never means two sites, and never comes to mean another one.
11. A valid script that's cut off at any byte saves only commits that the whole script would have
    saved.
12. Damaged files are refused, and never give a wrong or an older answer. That includes a whole file
    from another database or an earlier time, unless the folder then looks just like what a crash or
    a sound database leaves. README.md lists those cases.
13. A waiting writer is never passed by one that started a second or more after it.
14. No series of commits leaves a database much slower to open than after a `rebuild`. The owner has
    accepted one exception: after a kill or a full disk has stopped a snapshot, opening may stay
    slow until a later commit saves one.

## Other rules

### Sites, links and pairs
- A site's name is one word of UTF-8 with no control characters. Names are compared and sorted byte
  by byte.
- A site stays after its links and rules are gone. A question about a name that no site has had is a
  mistake, and not a "no route".
- A site that a waiting `add` has named stays known even if that link is removed again, but not
  after a rollback.
- A pair is two different sites, so no site is listed as reaching itself, even on a loop. A link
  from a site to itself is stored, and gives no pair. `route A A` prints just A.
- A route needn't be the shortest, and two runs may show different routes for a pair. `rebuild`
  makes every route a shortest one.

### Commits and scripts
- Adding a link that's there changes nothing, and nor does setting the rule that a pair has, even if
  that's broken. A commit that would change nothing prints `nothing to commit` and takes no number.
- A report has its gains before its losses. `report` of a number that no commit has is a mistake.
- A source counts as rebuilt if more than half of its pairs are in doubt, if a commit that touches
  it changes more links than it has pairs, or if more links lead into the doubtful sites than a
  rebuild would follow.
- `rules` in a script doesn't stop it or change its exit code, even if a rule is broken.
- `try` doesn't notice what happens to the files once it has opened them. A damaged kept commit
  stops it only at a `report` that needs that one.

### Rules for pairs
- `release` warns if the pair has no rule, counting the edits that are waiting.
- `require A B` and `forbid A B` are different rules. So if one replaces the other and doesn't hold,
  it's newly broken, even if the old one was broken too.
- A refused commit prints its `would break` lines and no other message.

### Renames
- Two names of one site count as one site. So edits under both are edits of the same link or rule,
  and a rule can't be between them. Warnings give today's name.
- The message for a mistaken rename gives the name at fault, unless a script's line isn't UTF-8.
- Renaming a site to the name that it has prints `nothing to commit`.
- In a script, waiting edits make a rename a mistake even if they cancel out, or if the rename would
  change nothing.

### Several commands at once
- `checkpoint` and `rebuild` are writers too. A writer that's suspended, as by Ctrl-Z, keeps its
  place in line, and so holds up those behind it until it's resumed or killed.
- A commit waits for the readers that are already opening the files, and later readers wait until it
  has been saved.
- If something else replaces or changes the files while a writer is running, its next commit,
  snapshot or question stops it, with nothing saved. It goes on if they still hold its last commit.

### Files and damage
- If an automatic snapshot can't be saved, there's a warning, and the commit stands.
- A new file also gets the head's ACL, and its owner if root adds it. If the user may not set the
  head's group, the file still gets the head's mode, with the group that any new file there would.
- A command notices damage only in what it reads. `verify` reads all that recovery and `report`
  need.
- Only the pairs can be mended, as nothing else is kept twice. For an older head, or damage to the
  head, the log, the kept commits, or the snapshot's names, links and rules, put back the right file
  or a whole backup.
- Damage to the log's last stamp, or to anything else in it that recovery doesn't need, is ignored,
  as a crash can cause it. A missing log is refused once there has been a commit.
- Damage to a kept commit stops `verify`, and `report` of every commit up to the snapshot that kept
  it, until those are too old to be reported. Other commands carry on, and new commits can be
  reported.
