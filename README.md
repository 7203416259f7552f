# harris
This is a library for C that turns an excavation's records into an ordered sequence, which is known as
a Harris matrix. It works out what lies above what, carries the dates of finds through that order, and
reports the records that contradict each other. Your program draws the diagram.

A **context** is one floor, pit or layer, with the number that the diggers gave it. A **note** says that
one context lies above or cuts another, or that the two are the same. A **deposit** is one box of the
diagram. It's a single context, or several that the notes say are the same, such as the two halves of
a floor that a pit has cut through.

## An example
Here 1001 lies above 1002, which is the same as 1003, and a coin of the year 98 was found in 1003. Save
this program as example.c, in the folder that this page is in:

```c
#include <inttypes.h>
#include <stdio.h>
#include "harris.h"

static void print_sequence(const harris_Sequence *sequence) {
  for (size_t i = 0; i < sequence->deposits.size; i++) {
    const harris_Deposit *deposit = &sequence->deposits.data[i];
    printf("Deposit %zu has", i);
    for (size_t j = 0; j < deposit->contexts.size; j++) printf(" %" PRId64, deposit->contexts.data[j]);
    if (deposit->not_before.is_some) printf(", and is not before %" PRId64, deposit->not_before.value.year);
    printf("\n");
  }

  for (size_t i = 0; i < sequence->links.size; i++) {
    const harris_Link *link = &sequence->links.data[i];
    printf("Deposit %" PRId64 " is above deposit %" PRId64 "\n", link->upper, link->lower);
  }

  if (sequence->conflicts.size > 0) printf("Some dates conflict\n");
}

int main(void) {
  int64_t contexts[] = {1001, 1002, 1003};
  harris_Note notes[] = {
    {.subject = 1001, .relation = harris_Relation_above, .object = 1002},
    {.subject = 1002, .relation = harris_Relation_same_as, .object = 1003},
  };
  harris_Find finds[] = {{.context = 1003, .earliest = 98}};
  harris_Records records = {.contexts = {contexts, 3}, .notes = {notes, 2}, .finds = {finds, 1}};

  harris_Heap heap = {0};
  harris_SequenceOrProblem result;
  bool is_sound = false;
  if (harris_try_build_sequence(&heap, &records, &result) != harris_RETURNED) {
    printf("The call stopped: %s\n", harris_stopped());
  } else if (result.kind == harris_SequenceOrProblem_ok) {
    print_sequence(&result.ok);
    is_sound = result.ok.conflicts.size == 0;
  } else if (result.failed.kind == harris_Problem_circular) {
    printf("The notes have a loop\n");  // result.failed.circular has its notes.
  } else {
    printf("A record is bad\n");  // result.failed.bad_record says which.
  }

  harris_free_heap(&heap);  // This frees the whole result.
  return !is_sound;
}
```

Build the library and the program, and run it. You need `stet` and a C compiler. The first command also
checks the library's proofs, so it takes a minute or two the first time.

```sh
stet release harris.stet --lib c -o dist/c
cc -O2 -Idist/c example.c dist/c/harris_rt.c dist/c/harris_try.c dist/c/libharris.a -pthread -o dist/example
dist/example
```

The program prints this. The coin dates 1001 too, since a layer can't be older than what it seals.

```text
Deposit 0 has 1001, and is not before 98
Deposit 1 has 1002 1003, and is not before 98
Deposit 0 is above deposit 1
```

hosts/c/demo.c is a longer program that builds in the same way. It prints one trench's sequence, a
conflict, a loop and a draft.

## Calling it
The main call is `build_sequence`, which the example makes. It gives no sequence if the notes have a
**loop**, which is a chain of them that puts a context above itself. The other call, `build_draft`, gives
one even then. Either puts its answer in the heap that you pass, and freeing the heap frees the answer.

**A freed heap must be zeroed before it's used again,** by `heap = (harris_Heap){0};`. Otherwise the
next call stops at once with `harris_HEAP_LOST`, and `harris_stopped()` gives no reason for it. A heap
whose call has stopped needs the same, after you free it. Don't zero one that you haven't freed, or its
results leak.

| You pass | Which is |
|-|-|
| `contexts` | The site's own number for each floor, pit or layer, once each |
| `notes` | A subject, `above`, `below`, `cuts`, `cut_by` or `same_as`, and an object |
| `finds` | A context, or 0 if it's unstratified, the earliest year that the find could have been made, and whether it's intrusive |
| `structures` | A context that's dated itself, with the earliest and latest years of its building, if known |

**Every year that you pass is a real year, 0 included.** A find whose `earliest` you leave unset is of
the year 0, which gives false limits and conflicts on a BC site. So **an undated find must be left out,**
or marked as intrusive if the other finds are to keep their positions.

| You get | Which is |
|-|-|
| `ok.deposits` | The boxes, level by level from the top, each with its contexts, `not_before` and `not_after`. A limit has a year and its source |
| `ok.deposit_of` | Each context's deposit, as a `key` and a `value`. They aren't in the order of your array |
| `ok.links` | The lines between the boxes, each with a note that records it |
| `ok.conflicts` | Structures that seal something later than themselves, each with what's too late and the notes between them |
| `failed.circular` | In place of a sequence, the loops in the notes. They share no note, so each needs its own correction |
| `failed.bad_record` | The first record that repeats a context, names an unlisted one or has its dates backward. An intrusive or unstratified find is never bad |

Results name a note, a find or a structure by its position in your array, from 0. **Levels are only
for drawing.** Two deposits are in order only if links lead from one down to the other.

dist/c/harris.h describes every field. The library keeps no state, so any thread can call it.

## Unstratified finds
A find that comes from no deposit, such as a coin off the spoil heap, is unstratified. Give it the
context 0, anywhere among the finds, and leave 0 out of `contexts`:

```c
harris_Find finds[] = {{.context = 0, .earliest = 1600}, {.context = 1002, .earliest = 98}};
```

Both calls pass over it, whatever its year and whether or not it's intrusive. It gives no limit, is in
no conflict and gets no box. It's still counted in positions, so the coin of 98 here is find 1. A find
with any other unlisted number is a bad record unless it's intrusive, and so is a note or a structure
that names an unlisted 0.

**If you list 0 in `contexts`, it's a context like any other.** It gets a box, and the finds in 0 date
it, so that site can have no unstratified finds.

## Drafts
`build_sequence` gives no diagram while the notes have a loop. `build_draft` takes the same records,
sets the doubtful notes aside and sequences the rest, so that digging can go on while they're checked.

```c
heap = (harris_Heap){0};  // It was freed above, so it has to be zeroed again.
harris_DraftOrBadRecord draft;
if (harris_try_build_draft(&heap, &records, &draft) != harris_RETURNED) {
  printf("The call stopped: %s\n", harris_stopped());
} else if (draft.kind == harris_DraftOrBadRecord_ok) {
  for (size_t i = 0; i < draft.ok.set_aside.size; i++) {
    printf("Check note %" PRId64 "\n", draft.ok.set_aside.data[i]);
  }
  // Draw draft.ok.sequence, as you would any other.
} else {
  printf("A record is bad\n");  // draft.failed says which.
}

harris_free_heap(&heap);  // This frees the whole draft.
```

| You get | Which is |
|-|-|
| `ok.sequence` | What `build_sequence` would give without the notes that are set aside. It has every context, and positions still refer to your whole array |
| `ok.loops` | Each loop's `contexts` in order, and its `statements`, one for each step. A statement has its `notes` in rising order, and `is_suspect` |
| `ok.set_aside` | The notes that the sequence does without, in rising order. With no loop there are none |
| `failed` | The bad record that `build_sequence` would name |

- **A statement** is all the notes that say the same thing of the same two contexts, such as "1 cuts 2"
  and "2 below 1". Context numbers decide that, and not deposits. It's kept or set aside whole.
- **A suspect** is a statement of a loop without which, and without all the statements of the other
  reported loops, the site would have no loop. A loop may have several, or none.
- **What's set aside** is each loop's suspects, or all its statements if it has none. A draft never
  chooses among suspects.
- **A tangle** is a loop that the remaining notes still have, together with every context that, by those
  notes, both leads to the loop and is led to from it. An order leads downward, and "same as" leads both
  ways. Each statement of a reported loop that has both its contexts in the same tangle is set aside too,
  and nothing else is. That's done once, for all tangles together, and leaves no loop.

Say that the notes are 1 above 2, 2 above 5, 1 above 3, 3 above 4, 4 above 5, 5 cuts 1 and 1 below 5.
The draft has one loop, through 1, 2 and 5. There's another way from 1 down to 5, so its only suspect is
the statement of notes 5 and 6. Those are set aside, and the other five give the sequence.

**A draft may keep a wrong note,** if that note closes no loop, or if there are more mistakes than
loops. Its links and dates may then rest on that note. Say that 1 is above 2, which is above 3 and 4, and
that "3 above 1" and "4 above 1" were both written by mistake. The only suspect is the right note,
"1 above 2", so the draft draws 1 at the bottom.

**A draft may also lack a date or a conflict,** if that needs a note that's set aside.

## What's proved, and what's only tested
Stet proves that the rules under Proved hold for every site within the size limit. Speed, the C
interface and a few of an answer's details are only tested. To check it all, run `stet prove --thorough`
and then `stet test --thorough --scripts`.

### Proved
**Every call ends with an answer,** and never stops on a bug. That's for any site of up to a billion
contexts and 500 million notes. The answer is a bad record exactly when there is one, and the record
that it names exists and has that fault. Otherwise `build_draft` gives a draft, and `build_sequence`
gives `circular` exactly when the notes have a loop, and a sequence when they don't. harris.stet,
src/promises.stet and src/draft_promises.stet have the exact wording of these promises.

An intrusive or unstratified find is never a bad record, gives no limit and is in no conflict, so the
rules below are about the other finds. A find in 0 is unstratified only if you don't list 0. A find
with any other unlisted number always gets the site refused, unless it's intrusive.

In a sequence:
- Each listed context is given once, and no other is. Contexts are merged exactly when the notes say
  that they're the same, directly or through others.
- Every recorded order is shown by a chain of links, and every link names the first note that
  records its order.
- No link is repeated or implied by others, and every link leads down to a later level. The deposits
  come level by level, and the links in order of their upper deposits and then their lower ones.
- A deposit's `not_before` is the latest of the earliest years of the finds and structures in or
  beneath it. Its `not_after` is the earliest of the latest years of the structures in or above it.
- Each limit names a find or a structure that gives that year and applies to that deposit, and it's
  one in the deposit itself if any there gives that year.
- There are conflicts exactly when some deposit's range ends before it begins. They list every find
  and structure that's too late for its own deposit, and no others.
- Each of those is listed once, under a structure in or above its deposit that has the earliest
  `latest` year. A structure has at most one conflict, whose notes lead from it to all that's listed.

In `circular`:
- Each loop's notes do form a loop, which visits no context twice, and no two loops share a note.
- No loop is missed: any loop in your notes has a note in common with one that's reported.

In a draft:
- The sequence is exactly what `build_sequence` gives for the notes that aren't set aside, with their
  positions in your array. So all that's proved of a sequence holds over those notes: each is shown by
  links or a merge, and no link, merge, date or conflict rests on a note that's set aside. A limit or
  a conflict that needs such a note is missing from the draft.
- Each loop is real and visits no context twice. Each of its statements has all the notes that say
  that thing, in rising order, and no others.
- No two loops share a statement, and any loop in your notes shares one with a loop that's reported.
- A statement is marked as a suspect exactly when it is one, and what's set aside is exactly as
  Drafts says above. So only notes of a reported loop are set aside.
- If dropping one statement from each reported loop would clear the site, those are all suspects and
  are set aside.
- Where a loop has a suspect, each of its other statements is kept, unless both its contexts are in the
  same tangle.

In those last three rules, a site counts as clear of loops if its contexts can be put on levels that
agree with every remaining note. Contexts count as leading to each other if they can't be put on
different levels without some remaining note leading upward.

**Where the proofs stop.** They're about the library's own code, and take the claims of Stet's
standard and graph libraries as given. A call still stops, with no answer, if it runs out of memory.

### Checked on every call
A call checks that the site is within the size limit in NOTES.md, and that C has passed values that
exist, such as one of the five relations. If not, it stops. Pointers aren't checked, and nor is whether
an array is as long as you say, so a mistake there can crash your program.

### Only tested
These rules are tested by examples, or against a slow model on over ten thousand generated sites. Those
have up to 155 contexts with any numbers, up to 100 wrong notes, and bad records of every kind.
- When one wrong note is the only mistake, or in a draft one wrong statement, just one loop is reported,
  and it's the shortest there is.
- Each deposit is on the highest level that it can be. The deposits within a level, and the contexts
  within a deposit, are in the order that they were listed.
- Adding unstratified finds changes nothing at all in either call's answer but the positions of the
  finds after them.
- The bad record that's named is the first.
- A conflict has no needless or repeated note.

The C interface, the demo and the two examples above that call the library are only tested too.

No limit on time is proved. A test checks that mistakes around a wide layer, and many separate ones,
take at most eight times as long to find as the sound site takes to sequence. Others check that a draft
with many separate mistakes takes at most twenty times as long, with wide layers above and beneath them
and the records in three orders, and that a draft of 10,000 contexts with twenty slips, or wrong notes,
takes under a second. One more checks that as many unstratified finds as contexts make a call at most
eight times as slow. Those tests cover only certain shapes of site, and Slow sites below has others that
are far slower.

## Speed
hosts/c/large.c times the library. These times are for about three notes to a context. A wild note is one
that names a context far from the right one.

| The records | 10,000 contexts | 100,000 contexts |
|-|-:|-:|
| Sound, with a find in each context | 0.02 s | 1 s |
| With 100 wild notes that make loops | 0.2 s | 3 s |
| Every note at random, which makes thousands of loops | 2 s | minutes |
| A draft, with twenty slips and every note on both sheets | 0.07 s | 2 s |
| A draft, with 100 wild notes | 0.2 s | 4 s |
| A draft, with a slip in each of the pits that are half the site, and half as many notes | 0.01 s | 0.3 s |

Separate mistakes are quick to find, however many there are. But where loops of three or more notes
overlap, or all pass through one floor, each can cost a search of them all, and so can each note of a
loop that's thousands of layers deep. The time then grows with the square of the site's size. It does
for a sound site too, though far more slowly.

A draft takes as long as finding the loops and sequencing the site a few times. The suspects of a loop
of more than 32 contexts also cost a few searches, among just the contexts that both lead to that loop
and are led to from it. What only lies above or beneath a loop isn't searched.

### Slow sites
These sites are known to be slow in either call, and a call can't be canceled. Earlier runs took over
three times as long as this, so expect the times to vary.

- **One wild note can join many loops.** Take pits that lie between one topsoil and one base, each with
  a loop of three notes. They're quick until "base above topsoil" is added. Then 10,000 contexts take
  half a second, and 100,000 take about a minute.
- **Two digs can use the same numbers.** If one is numbered from the top and the other from the bottom,
  then 10,000 contexts with about 150,000 notes between the two take 10 to 30 s.
- **Loops can meet at one floor.** With "floor above fill" for each pit that cuts that floor, 6,000 pits
  take 2 s, and 12,000 take 8 s.
- **A million sound contexts** with 4.5 million notes take about a minute, so the size limit is far
  beyond what finishes in good time.

## Where things are
| Path | What it has |
|-|-|
| harris.stet | The two calls and their results |
| src/ | A module for each stage, with its tests |
| src/lemmas/, proofs/ | The longer proofs, and those that Stet has saved |
| tests/ | The slow model, the sites that are drawn at random, the tests that use them, and cases that were worked out by hand |
| hosts/c/ | The demo, what it prints, and the tests in C. test/hosts.sh builds and runs them |
| test/readme.sh | Builds and runs the two examples on this page that call the library |
| NOTES.md | The rules that must always hold, and the smaller ones that this page leaves out |
