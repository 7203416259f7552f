# Reviews

## 2027-01-08, at b139cda
No wrong answer was found. There's one minor bug, in a draft's speed.

### What was tried
All of it was through the release build, called from C.
- 300,000 drawn sites of up to 200 contexts, through both calls, against a new slow model. They had
  ties, the largest and smallest numbers, rings of "same as", notes on both sheets, bad records, and
  finds in 0 with 0 listed and not. That covered each rule of the answers that README.md calls only
  tested. About 39,000 ran with the caller under sanitizers.
- Over thirty shapes of site at 10,000 and 100,000 contexts, for time. None took 3 s at 10,000.
- The demo and README.md's example, values that don't exist, a size over the limit, two results in one
  heap, and four threads running out of memory at hundreds of different limits.

### Bug
**1. A draft takes minutes where many separate mistakes lie over the same floor.** It's minor, since
it takes a site far larger than SPEC.md's "thousands", with the same slip made throughout.

- **Input:** the contexts 1 to n, with 1 above 2, 2 above 3, 3 above 4 and 4 above 5. The floor 6 is
  above each of 7 to n/2. The rest are pits: for each odd i over n/2, 5 is above the fill i, i is above
  its cut i+1, and i+1 cuts 6. Last come the slips, "i+1 above i" for every pit, as if one column of
  the cuts' sheets had been read backward.
- **Right answer:** a draft in a second or two at n = 100,000. The loops share no context, and nothing
  lies between a fill and its cut. README.md says that a draft takes about as long as finding the
  loops and sequencing twice, plus a few searches of what lies between each loop's contexts.
- **What it did:** it gave a loop for each pit, but took over three minutes. With only the first 1,000
  slips it took 1 s.

| n | Sequencing it without the slips | Finding the loops | The draft |
|-:|-:|-:|-:|
| 10,000 | 0.01 s | 0.01 s | 2 s |
| 40,000 | 0.09 s | 0.03 s | 30 s |
| 100,000 | 0.43 s | 0.09 s | 189 s |

### For the owner to decide
Each of these was seen, and could hurt a user. None is counted as a bug.
- **A site that lists 0 has no unstratified finds.** Take the contexts 0 and 1, the note 1 above 0, a
  structure in 1 built by 100, and a find of 1600 in 0. The find dates both deposits and is in a
  conflict, though the ticket makes no exception. It's the open question in NOTES.md.
- **A draft can set aside a right note and keep the wrong ones.** Take 1 above 2, 2 above 3 and
  2 above 4, the slips 3 above 1 and 4 above 1, and a find of 1600 in 1. The only suspect is
  "1 above 2". So 1 is drawn at the bottom, and everything is not before 1600. README.md warns of this.
- **A draft can hide a conflict.** Take 1 above 2, 2 above 3 and the slip 3 above 1, with 1 built by
  100 and a find of 130 in 3. All three notes are set aside, so no conflict is listed.
- **A find that's too late still dates what's above the structure.** With 1 above 2 above 3, 2 built
  by 100 and a find of 1600 in 3, context 1 is not before 1600, and its own range looks sound.
- **A late find is listed under one structure.** In that stack, with 1 built by 200, 2 built by 100
  and a find of 300 in 3, no conflict names 1.
- **One wild note makes separate mistakes overlap, which is slow.** With 33,332 pits between one
  topsoil and one base, each with a loop of three notes, `build_sequence` takes 0.1 s. Add "base above
  topsoil" and it takes 184 s. At 10,000 contexts it takes 1.5 s. README.md warns of overlapping loops.
- **A freed heap has to be zeroed before it's used again,** and README.md doesn't say so. Otherwise
  the call stops, and `harris_stopped()` is NULL. So README.md's draft example does nothing, silently,
  if it's put after the first example's `harris_free_heap`.
