# Notes

## Open questions
SPEC.md is silent on these. Each says what the library does for now.

- **Should a site with a loop still get a diagram?** It doesn't. No sequence can keep every order in
  a loop, and dropping a note would be a guess, so the call returns the loops and nothing else.
- **Should a site whose dates conflict still get them?** It does. The order doesn't depend on dates,
  so the sequence comes back with the conflicts beside it, and the deposits concerned have a range
  that ends before it begins. A find that's too late still dates the deposits above the structure,
  whose ranges may look sound.
- **Should a conflict name every structure that a find is too late for?** It's listed once, under the
  one with the earliest `latest` year. The others only appear in a conflict if it remains once that
  one is corrected. Naming them all would give one stray coin a conflict for each floor above it.
- **Should a relation that's written on both context sheets count as one note?** It counts as two.
  So if it's wrong there can be two loops, and they needn't be the shortest. Counting it once would
  give one short loop, but that would name only one of the two notes that need correcting.
- **Should a site with thousands of overlapping loops get them all?** It does, which takes up to
  about 3 s for the 10,000-context sites that were tried. Stopping at the first hundred would be
  quicker, but would leave some mistakes unreported.
- **Can a find give a latest date?** No. An old coin can be dropped or dug up again at any later
  time, so only a dated structure says how late a deposit can be.

## Rules that must always hold
1. Every order that we recorded is still in the simplified sequence.
2. The sequence shows no order that we didn't record, and merges only what we said is the same.
3. No deposit is allowed to be older than a find or a structure in or beneath it, or younger than a
   dated structure that it's part of or that lies above it.
4. Every date limit names the find or the structure that it really comes from.
5. A find that we marked as intrusive is never used.
6. A circular sequence is always reported, with notes of ours that really form the loop.
7. A find or a structure that's too late for a structure in or above its deposit is always reported,
   and no other is.

## Other rules
- Years are only compared, so the caller chooses the calendar. The demo writes 44 BC as -44.
- Both ends of a range are included, so a coin of 130 under a floor that was built by 130 is no conflict.
- A structure's dates are those of its building, and not of its use.
- An intrusive find is ignored entirely, so its context needn't be listed.
- A context that's noted as the same as itself is harmless. One that's noted as above itself, or above
  a context that's the same deposit, is a loop.
- A deposit is one level below the lowest of those over it, so one with no notes is on level 0.
- If several sources give the same limit, one in the deposit itself is named.
- Of loops that share a note, only one is reported, so correcting it can reveal another.
- A bad record is reported before any loop.
- The graph library that it uses holds 2^30 contexts and 2^30 notes, where "same as" counts twice.
  More stop the call, even if a record is bad.
