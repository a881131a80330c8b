# Notes

## Open questions
SPEC.md leaves these open. Each has the answer that the program gives today.
- **Does a site reach itself?** A pair is two different sites, so no site is listed as reaching
  itself, even on a loop. A link from a site to itself is stored, and gives no pair.
- **Must the supporting route be the shortest?** No. It's a real route over today's links, and a
  shorter one that appears later needn't replace it.
- **How much is "too much"?** It's decided for each starting site. Its pairs are rebuilt if more
  than half of them are in doubt, or if a commit that touches it changes more links than it has
  pairs.
- **Is it a mistake to add a link that's there, or remove one that isn't?** Neither is refused, so
  that a commit can be sent again after a crash. The second gets a warning, as it may be a typo.

## Rules that must always hold
1. The stored pairs are exactly those that a fresh traversal of the links finds, after every commit
   and after recovery.
2. A loop that's cut off from a site never keeps itself reachable through its own links.
3. A commit reports exactly the pairs that it gained and lost. A pair that survives by another
   route is never reported as lost.
4. Every route that I'm shown runs over links that exist now.
5. A commit happens completely or not at all, and once it has been reported, no crash or other
   writer loses it.
6. Damaged files are refused, and never give me a wrong or an older answer.
