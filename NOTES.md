# Notes

## Open questions
- **Are mistakes still separate if their loops all pass through one context?** They're taken as
  overlapping, so no time is promised. With "floor above fill" for each of 6,000 pits that cut that
  floor, either call takes about 3 s to find the loops, and twice the pits take over 15 s.
  Notes that are just repeated upside down are quick, even where they meet.

## Rules that must always hold
1. Every order that we recorded is still in the simplified sequence.
2. The sequence shows no order that we didn't record, and merges only what we said is the same.
3. No deposit is allowed to be older than a find or a structure in or beneath it, or younger than a
   dated structure that it's part of or that lies above it.
4. Every date limit names the find or the structure that it really comes from.
5. A find that we marked as intrusive is never used.
6. A circular sequence is always reported, with notes of ours that really form the loop.
7. A find or a structure that's too late for a structure in or above its deposit is always reported,
   and no other is.
8. A draft keeps every note that it doesn't list as set aside, and no link, merge, date or conflict
   rests on one that it does. Rules 1 to 5 and 7 hold for a draft over the notes that it kept.
9. Only notes of a reported loop are set aside, and each reported loop is real.
10. If dropping one statement from each reported loop would clear the site, those statements are all
    named as suspects and set aside.
11. Adding unstratified finds to a site changes nothing in its answer but the positions of the finds
    after them. A find is unstratified if its context is 0, and the site doesn't list 0.
12. A find with any other unlisted number is refused, unless it's intrusive.
13. Where a loop has a suspect, each of its other statements is kept, unless both its contexts are in
    the same tangle, as README.md defines one.
14. Many separate mistakes don't make a draft slow, however much lies above or beneath them. It takes at
    most twenty times as long as sequencing the site without them, whatever the order of the records.

## Other rules
- Years are only compared, so the caller chooses the calendar. The demo writes 44 BC as -44.
- Both ends of a range are included, so a coin of 130 under a floor that was built by 130 is no conflict.
- A structure's dates are those of its building, and not of its use.
- A find gives no latest date, since an old coin can be dropped or dug up again at any later time.
- A site whose dates conflict still gets its sequence. A find that's too late still dates the
  deposits above the structure, whose ranges may look sound.
- A late find is listed under one structure, the one with the earliest `latest` year.
- Where a site lists 0, that's a context like any other, and its finds date it. The owner has settled this.
- An intrusive find is ignored entirely, so its context needn't be listed.
- A context that's noted as the same as itself is harmless. One that's noted as above itself, or above
  a context that's the same deposit, is a loop.
- A deposit is one level below the lowest of those over it, so one with no notes is on level 0.
- If several sources give the same limit, one in the deposit itself is named.
- `build_sequence` gives no diagram for a site with a loop, and counts each note separately. So a
  wrong relation that's on both context sheets can give two loops, and they needn't be the shortest.
- Of loops that share a note, or in a draft a statement, only one is reported, so correcting it can
  reveal another. Loops aren't cut off at any count.
- A bad record is reported before any loop.
- The graph library that it uses holds 2^30 contexts and 2^30 notes, where "same as" counts twice.
  More stop the call, even if a record is bad.
- A draft has the same size limit.
- Where one wrong statement is the only mistake, a draft has one loop, the shortest there is. With
  more mistakes, which loops are reported, and so what's set aside, can depend on the notes' order.
