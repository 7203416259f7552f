# Reviews

## 2027-01-08, at b139cda
No wrong answer was found. There's one minor bug, in a draft's speed.

### What was tried
All of it was through the release build, called from C.
- 300,000 drawn sites of up to 200 contexts, through both calls, against a new slow model. They had
  ties, the largest and smallest numbers, rings of "same as", notes on both sheets, bad records, and
  finds in 0 with 0 listed and not. That covered each rule of the answers that README.md calls only
  tested. About 39,000 ran with the caller under sanitizers.
- Over thirty shapes of site at 10,000 and 100,000 contexts, for time. None took 3 s at 10,000.
- The demo and README.md's example, values that don't exist, a size over the limit, two results in one
  heap, and four threads running out of memory at hundreds of different limits.

### Bug
**1. A draft takes minutes where many separate mistakes lie over the same floor.** It's minor, since
it takes a site far larger than SPEC.md's "thousands", with the same slip made throughout.

- **Input:** the contexts 1 to n, with 1 above 2, 2 above 3, 3 above 4 and 4 above 5. The floor 6 is
  above each of 7 to n/2. The rest are pits: for each odd i over n/2, 5 is above the fill i, i is above
  its cut i+1, and i+1 cuts 6. Last come the slips, "i+1 above i" for every pit, as if one column of
  the cuts' sheets had been read backward.
- **Right answer:** a draft in a second or two at n = 100,000. The loops share no context, and nothing
  lies between a fill and its cut. README.md says that a draft takes about as long as finding the
  loops and sequencing twice, plus a few searches of what lies between each loop's contexts.
- **What it did:** it gave a loop for each pit, but took over three minutes. With only the first 1,000
  slips it took 1 s.

| n | Sequencing it without the slips | Finding the loops | The draft |
|-:|-:|-:|-:|
| 10,000 | 0.01 s | 0.01 s | 2 s |
| 40,000 | 0.09 s | 0.03 s | 30 s |
| 100,000 | 0.43 s | 0.09 s | 189 s |

### For the owner to decide
Each of these was seen, and could hurt a user. None is counted as a bug.
- **A site that lists 0 has no unstratified finds.** Take the contexts 0 and 1, the note 1 above 0, a
  structure in 1 built by 100, and a find of 1600 in 0. The find dates both deposits and is in a
  conflict, though the ticket makes no exception. It's the open question in NOTES.md.
- **A draft can set aside a right note and keep the wrong ones.** Take 1 above 2, 2 above 3 and
  2 above 4, the slips 3 above 1 and 4 above 1, and a find of 1600 in 1. The only suspect is
  "1 above 2". So 1 is drawn at the bottom, and everything is not before 1600. README.md warns of this.
- **A draft can hide a conflict.** Take 1 above 2, 2 above 3 and the slip 3 above 1, with 1 built by
  100 and a find of 130 in 3. All three notes are set aside, so no conflict is listed.
- **A find that's too late still dates what's above the structure.** With 1 above 2 above 3, 2 built
  by 100 and a find of 1600 in 3, context 1 is not before 1600, and its own range looks sound.
- **A late find is listed under one structure.** In that stack, with 1 built by 200, 2 built by 100
  and a find of 300 in 3, no conflict names 1.
- **One wild note makes separate mistakes overlap, which is slow.** With 33,332 pits between one
  topsoil and one base, each with a loop of three notes, `build_sequence` takes 0.1 s. Add "base above
  topsoil" and it takes 184 s. At 10,000 contexts it takes 1.5 s. README.md warns of overlapping loops.
- **A freed heap has to be zeroed before it's used again,** and README.md doesn't say so. Otherwise
  the call stops, and `harris_stopped()` is NULL. So README.md's draft example does nothing, silently,
  if it's put after the first example's `harris_free_heap`.

## 2027-01-08, a second review, at f787f57
No new bug was found. The code hasn't changed since the review above, so its bug is still open.

### What was tried
All of it was through the release build's C interface. The first three went through both calls,
against a new slow model.
- Every list of up to five orders and "same as" notes among four contexts, with tied dates and an
  intrusive and an unstratified find. That's 12 million sites.
- 2.7 million sites thick with "same as", each with one note added at random. In the million where
  dropping one note would clear the loops, just one was reported, and it was the shortest.
- The whole answer for 1,441 simulated digs of 1,000 to 70,000 contexts, laid down layer by layer with
  pits, split floors, late finds and up to 24 slips. The review above checked answers up to 200.
- Twenty slips on 6,600 sites of 10,000 contexts that mix deep and wide phases. No draft took 0.1 s.
- For time, at 10,000 contexts: a column that has slid by a row, relations reversed or misread as
  "same as", each note given 16 times, two million finds, and numbers that differ only in their high
  bits. Also a note for every pair of 2,000 layers, and at 100,000 contexts, a slip in each of hundreds
  of trenches, and one floor in 100,000 pieces. None took 3 s.
- Failing each of a draft's 377 allocations in turn, 20,000 rounds of calling and dropping, and freeing
  on another thread. Nothing leaked.
- Read-only arrays that end at a page's edge and are gone before the answer is read, rubbish in padding
  and in unknown years, a `bool` that isn't 0 or 1, and a loop of 200,000 notes on a stack of 128 KB.
- The demo as C99, linked statically, with link-time optimization, and in a shared library.

### For the owner to decide
Each of these was seen, and could hurt a user. None is counted as a bug.
- **A tangle in one trench can cost an unrelated trench its right notes.** Take 11 above 12, 12 above
  14, 11 above 13, 13 above 14, the slip 14 above 11, and a find of 98 in 14. A draft sets aside only
  the slip. Now add 1 above 3, 2 above 4, 5 above 1, 3 above 2, 1 above 4, 3 above 5, 4 above 3, 5 same
  as 4 and 5 above 2. The first two notes are set aside too, so 12 loses its links and its date. That's
  README.md's rule of "every statement of every reported loop". On 1,000 digs of 3,000 contexts, it
  applied to 2 with twenty slips and to 52 with a hundred, and set aside three or four times the notes.
- **A find can't be passed as undated,** and README.md doesn't say what to do with one. If its
  `earliest` is left unset, that's the year 0. So with 1 above 2, 1 built by -27 and such a find in 2,
  both deposits are not before 0, and there's a conflict.
- **Two digs that use the same numbers are slow to report, and can't be canceled.** With both digs'
  notes on one list of 10,000 contexts, one numbered from the top and one from the bottom, and about
  160,000 notes in all, `build_sequence` took up to 20 s. README.md warns of overlapping loops.
- **The size limit is far beyond what finishes in good time.** A sound dig of a million contexts and
  4.5 million notes took three minutes in either call. README.md says that time grows with the square.

## Since these reviews
The slow draft, the tangle that cost another trench its notes, and README.md's silence on undated finds
and freed heaps have been mended. The owner has settled that a listed 0 is a context like any other.
The other cases stand.
