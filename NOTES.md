# Notes

## Open questions
- May rule 17 lapse if a kill or a full disk stops the snapshot itself? For now it does, until a
  later commit saves one. Readers could mend it only by writing, and rule 11 keeps a writer from
  saving anything before its commit has been accepted.
- Is a CR a mistake if a space follows it, and then more text? For now it is, as otherwise an
  indented script with bare CRs would still be dropped in silence.

## Rules that must always hold
1. The stored pairs are exactly those that a fresh traversal of the links finds, after every commit
   and after recovery.
2. A loop that's cut off from a site never keeps itself reachable through its own links.
3. A commit reports exactly the pairs that it gained and lost. A pair that survives by another
   route is never reported as lost.
4. Every route that I'm shown runs over links that exist now.
5. A commit happens completely or not at all, and once it has been reported, no crash or other
   writer loses it.
6. Damaged files are refused, and never give me a wrong or an older answer. That includes a whole
   file from another database or an earlier time, unless the folder then looks just like what a
   crash or a sound database leaves. README.md lists those cases.
7. A commit that was saved can be reported, even if the program died right after saving it, for as
   long as it's among the latest 1,000. A commit that wasn't saved never can.
8. A report that's printed again has exactly the pairs that its commit gained and lost, whatever has
   happened since.
9. Sending a saved commit again is never a mistake, though the rules judge it like any other. The
   owner has accepted one exception: a commit that an earlier build saved with a mistyped `remove`.
10. A commit is refused for its rules exactly when it isn't forced and would leave one newly broken.
11. A refused commit, and anything in `try`, leaves the database as it was.
12. The `broken` and `cleared` lines are exactly the change in which rules are broken, when first
    printed and when printed again.
13. A rename changes nothing about which sites reach which, or which rules are broken.
14. A name never means two sites, and never comes to mean another one.
15. A valid script that's cut off at any byte saves only commits that the whole script would have
    saved.
16. A waiting writer is never passed by one that started a second or more after it.
17. No series of commits leaves a database much slower to open than after a `rebuild`.

## Other rules
- A site's name is one word of UTF-8 with no control characters, and is compared byte by byte. Lists
  are sorted by those bytes, and a report has its gains before its losses.
- A site exists from the first commit that links it or saves a rule for it, and stays after those
  are gone. A question about any other name is a mistake, and not a "no route".
- A `remove` that names an unknown site is a mistake, and nothing of its commit is saved. A site
  that an earlier `add` of the same commit named is known, even if that link was removed again, but
  not after a rollback.
- Each of a site's earlier names still means that site, in any edit, question or rename. So edits
  under two of its names are edits of the same link or rule. Answers and warnings give today's name.
- A rename is a commit of its own, is never refused for a rule, and takes no `--force`. OLD has to
  be a saved site, and NEW a valid name that no other site has or has had. The message for a mistake
  gives the name at fault, unless a script's line isn't UTF-8.
- A site may take back an earlier name of its own. Renaming it to the name that it has prints
  `nothing to commit`. So sending a rename again changes nothing, unless a later one came between.
- In a script, a rename is a mistake while edits are waiting, even if they cancel out, or if the
  rename would change nothing.
- `require`, `forbid` and `release` need two different sites, which are known as for `remove`. Two
  names of one site aren't enough.
- A pair has one rule at most. Setting the rule that it has changes nothing, even if that's broken.
  `release` warns if the pair has no rule, counting the edits that are waiting.
- `require A B` and `forbid A B` are different rules. So if one replaces the other and doesn't hold,
  it's newly broken, even if the old one was broken too.
- A refused commit prints its `would break` lines and no other message, and makes no site exist.
- `run` and `try` take no `--force`. A script says `commit force` for each commit that needs it.
- `rules` in a script doesn't stop it or change its exit code, even if a rule is broken.
- `try` waits only as a reader does, while it opens the files. It doesn't notice what happens to
  them afterward, and a damaged kept commit stops it only at a `report` that needs that one.
- Adding a link that's there is fine. Removing a missing link between known sites gets a warning.
- A pair is two different sites, so no site is listed as reaching itself, even on a loop. A link
  from a site to itself is stored, and gives no pair. `route A A` prints just A.
- A route needn't be the shortest, and two runs may show different routes for a pair. `rebuild`
  makes every route a shortest one.
- A site's pairs are rebuilt if more than half of them are in doubt, if a commit that touches it
  changes more links than it has pairs, or if more links lead into the doubtful sites than a rebuild
  would follow.
- Within a commit, the last edit of a link or of a pair's rule decides. If nothing would change, it
  prints `nothing to commit` and takes no number.
- A script's questions see only what has been committed.
- A script stops at its first mistake or refused commit, and its earlier commits stand. Edits that
  are left at the end of the input are dropped, and that's a mistake too.
- Writers take turns, and `run` keeps its turn until it ends. A commit waits for the readers that
  are already opening the files, and later readers wait until it has been saved.
- `checkpoint` and `rebuild` are writers too. One that's suspended, as by Ctrl-Z, keeps its place in
  line, and so holds up those behind it until it's resumed or killed.
- If something else replaces or changes the files while a writer is running, its next commit,
  snapshot or question stops it, with nothing saved. It goes on if they still hold its last commit.
- A crash or a failed write can leave a commit saved and unreported. Sending it again is safe, but
  only `report` prints its report again.
- `report` refuses a commit that's older than the latest 1,000 as no longer kept, and also one that
  an earlier build had already put into a snapshot. A number that no commit has is a mistake too.
- The folder doesn't grow with the length of the reports, their `broken` and `cleared` lines
  included.
- An automatic snapshot comes between its commit and that commit's report. If it can't be saved,
  there's a warning, and the commit stands. After that or a kill, the next commit tries again.
- A new file also gets the head's ACL, and its owner if root adds it. If the user may not set the
  head's group, the file still gets the head's mode, with the group that any new file there would.
- An older head is refused, and no command mends it. Put back the right head, or a whole backup.
- The log's last stamp isn't synced. README.md says what goes unnoticed if it's lost.
- The names, the links and the rules aren't kept twice. If the snapshot's end is damaged, only a
  backup brings them back.
- Damage to the log's last stamp, or to anything else in it that recovery doesn't need, is ignored,
  as a crash can cause it. A missing log is refused once there has been a commit.
- A command notices damage only in what it reads. `verify` reads all that recovery and `report`
  need. `rebuild` can't mend the log, the head, the snapshot's names, links and rules, or the kept
  commits.
- Damage to a kept commit stops `verify`, and `report` of every commit up to the snapshot that kept
  it, until those are too old to be reported. Other commands carry on, and new commits can be
  reported.
