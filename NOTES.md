# Notes

## Open questions
SPEC.md leaves these open. Each has the answer that the program gives today.
- **Does a site reach itself?** A pair is two different sites, so no site is listed as reaching
  itself, even on a loop. A link from a site to itself is stored, and gives no pair.
- **Must the supporting route be the shortest?** No. It's a real route over today's links, and a
  shorter one that appears later needn't replace it.
- **How much is "too much"?** It's decided for each starting site. Its pairs are rebuilt if more
  than half of them are in doubt, if a commit that touches it changes more links than it has pairs,
  or if more links lead into the doubtful sites than a rebuild would follow.
- **Is it a mistake to add a link that's there, or remove one that isn't?** Neither is refused, so
  that a commit can be sent again after a crash. The second gets a warning, as it may be a typo.
- **Should an older head be refused, or brought up to date from the log?** It's refused, since
  someone has mixed up the files, and no command mends that. Put back the right head, or a whole
  backup.
- **Is it worth another sync in each commit to notice an older head after a power cut too?** It
  isn't done, to keep commits as fast as they were. README.md says what goes unnoticed.
- **Should a commit's report be kept, so that it can be printed again?** It isn't. After a crash, a
  full disk or a closed pipe, a commit can be saved with its `lost` lines never shown.
- **Should the links be kept twice?** Once the log has started again, the snapshot has the only copy
  of the older ones. If its end is damaged, only a backup brings the database back.

## Rules that must always hold
1. The stored pairs are exactly those that a fresh traversal of the links finds, after every commit
   and after recovery.
2. A loop that's cut off from a site never keeps itself reachable through its own links.
3. A commit reports exactly the pairs that it gained and lost. A pair that survives by another
   route is never reported as lost.
4. Every route that I'm shown runs over links that exist now.
5. A commit happens completely or not at all, and once it has been reported, no crash or other
   writer loses it.
6. Damaged files are refused, and never give me a wrong or an older answer. That includes a whole
   file from another database or an earlier time, unless the folder then looks just like what a
   crash or a sound database leaves. README.md lists those cases.

## Other rules
- A site's name is one word of UTF-8 with no control characters, and is compared byte by byte. Lists
  are sorted by those bytes, and a report has its gains before its losses.
- A site exists from the first commit that links it, and stays after its links are gone. A question
  about any other name is a mistake, and not a "no route".
- `route A A` prints just A.
- Two runs may show different routes for a pair. `rebuild` makes every route a shortest one.
- Within a commit, the last edit of a link decides. If nothing would change, it prints
  `nothing to commit` and takes no number.
- A script's questions see only what has been committed.
- A script stops at its first mistake, and its earlier commits stand. Edits that are left at the end
  of the input are dropped, and that's a mistake too.
- Writers take turns, and `run` keeps its turn until it ends. A commit waits for the readers that are
  already opening the files, and later readers wait until it has been saved.
- If something else replaces or changes the files while a writer is running, its next commit,
  snapshot or question stops it, with nothing saved. It goes on if they still hold its last commit.
- A crash or a failed write can leave a commit saved and unreported. Sending it again is safe, but
  doesn't print its report again.
- If an automatic snapshot can't be saved, there's a warning, and the commit stands.
- Damage to the log's last stamp, or to anything else in it that recovery doesn't need, is ignored,
  as a crash can cause it. A missing log is refused once there has been a commit.
- A command notices damage only in what it reads. `verify` reads all that recovery needs. `rebuild`
  can't mend the log, the head or the snapshot's list of links.
