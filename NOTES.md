# Notes

## Rules that must always hold
1. The simplified sequence keeps every order that we recorded, shows no other, and merges only what we
   said is the same.
2. No deposit is allowed to be older than a find or a structure in or beneath it, or younger than a
   dated structure that it's part of or that lies above it.
3. Every date limit names the find or the structure that it really comes from.
4. A find that we marked as intrusive is never used, so its context needn't be listed. Any other find
   is refused if its context is an unlisted number other than 0.
5. Adding unstratified finds to a site changes nothing in its answer but the positions of the finds
   after them. A find is unstratified if its context is 0, and the site doesn't list 0.
6. A find or a structure that's too late for a structure in or above its deposit is always reported,
   and no other is.
7. A circular sequence is always reported, and each loop that either call reports is made of notes of
   ours that really form it.
8. A draft keeps every note that it doesn't list as set aside, and no link, merge, date or conflict
   rests on one that it does. Rules 1 to 4 and 6 hold for a draft over the notes that it kept.
9. Only notes of a reported loop are set aside. Where a loop has a suspect, each of its other statements
   is kept, unless both its contexts are in the same tangle, as README.md defines one.
10. If dropping one statement from each reported loop would clear the site, those statements are all
    named as suspects and set aside.
11. Many separate mistakes don't make a draft slow, however much lies above or beneath them. It takes at
    most twenty times as long as sequencing the site without them, whatever the order of the records.
    Loops of three or more notes that all pass through one context count as overlapping, and no time is
    promised for them.

## Other rules
- Years are only compared, so the caller chooses the calendar. The demo writes 44 BC as -44.
- Both ends of a range are included, so a coin of 130 under a floor that was built by 130 is no conflict.
- A find gives no latest date, since an old coin can be dropped or dug up again at any later time.
- A site whose dates conflict still gets its sequence. A find that's too late still dates the
  deposits above the structure, whose ranges may look sound.
- A context that's noted as the same as itself is harmless. One that's noted as above itself, or above
  a context that's the same deposit, is a loop.
- A deposit is one level below the lowest of those over it, so one with no notes is on level 0.
- `build_sequence` counts each note separately, so a wrong relation that's on both context sheets can
  give two loops, and they needn't be the shortest.
- Of loops that share a note, or in a draft a statement, only one is reported, so correcting it can
  reveal another. With more than one mistake, which loops are reported, and so what's set aside, can
  depend on the notes' order.
- Either call takes up to 2^30 contexts and 2^30 notes, where "same as" counts twice, since that's what
  the graph library holds. More stop the call, even if a record is bad.
