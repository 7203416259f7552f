# harris
A library for C that turns an excavation's records into an ordered sequence of deposits, known as a
Harris matrix. It merges contexts that are the same deposit, drops redundant links, carries dating
limits through the sequence and reports contradictions. Your program draws the diagram.

## Using it
Build the library, and then the demo, which prints one trench's sequence, a conflict and a loop:

```sh
stet release harris.stet --lib c -o dist/c
cc -O2 -Idist/c hosts/c/demo.c dist/c/harris_rt.c dist/c/harris_try.c dist/c/libharris.a -pthread -o dist/demo
dist/demo
```

There's one call. This program builds in the same way:

```c
#include <inttypes.h>
#include <stdio.h>
#include "harris.h"

int main(void) {
  int64_t contexts[] = {1001, 1002};
  harris_Note notes[] = {{.subject = 1001, .relation = harris_Relation_above, .object = 1002}};
  harris_Find finds[] = {{.context = 1002, .earliest = 98}};
  harris_Records records = {.contexts = {contexts, 2}, .notes = {notes, 1}, .finds = {finds, 1}};

  harris_Heap heap = {0};
  harris_SequenceOrProblem result;
  bool is_sound = harris_try_build_sequence(&heap, &records, &result) == harris_RETURNED
    && result.kind == harris_SequenceOrProblem_ok && result.ok.conflicts.size == 0;

  // This prints "1001 is not before 98".
  if (is_sound && result.ok.deposits.data[0].not_before.is_some) {
    const harris_Deposit *top = &result.ok.deposits.data[0];
    printf("%" PRId64 " is not before %" PRId64 "\n", top->contexts.data[0], top->not_before.value.year);
  }

  harris_free_heap(&heap);  // This frees the whole result.
  return !is_sound;
}
```

| You pass | Which is |
|-|-|
| `contexts` | The site's own number for each floor, pit or layer, once each |
| `notes` | A subject, `above`, `below`, `cuts`, `cut_by` or `same_as`, and an object |
| `finds` | A context, the earliest year that the find could have been made, and whether it's intrusive |
| `structures` | A context that's dated itself, with the earliest and latest years of its building, if known |

| You get | Which is |
|-|-|
| `ok.deposits` | The boxes, level by level from the top, each with its contexts, `not_before` and `not_after`. A limit has a year and its source |
| `ok.deposit_of` | Each context's deposit |
| `ok.links` | The lines between the boxes, each with a note that records it |
| `ok.conflicts` | Structures that seal something later than themselves, each with what's too late and the notes between them |
| `failed.circular` | In place of a sequence, the loops in the notes. They share no note, so each needs its own correction |
| `failed.bad_record` | The first record that repeats a context, names an unlisted one or has its dates backward |

Results name a note, a find or a structure by its position in your array, from 0. **Levels are only
for drawing.** Two deposits are in order only if links lead from one down to the other.

dist/c/harris.h describes every field. The library keeps no state, so any thread can call it.

## What's proved
These hold for every sequence that's returned. src/promises.stet has their exact wording.
- Contexts are merged exactly when the notes say that they're the same, directly or through others.
- Every recorded order is shown by a chain of links, and every link is an order that its note records.
- No link is repeated or implied by others, and every link leads down to a later level.
- A deposit's `not_before` is the latest of the earliest years of the finds and structures in or
  beneath it. Its `not_after` is the earliest of the latest years of the structures in or above it.
- Each limit names a find or a structure that gives that year and applies to that deposit. No limit
  and no conflict comes from an intrusive find.
- There are conflicts exactly when some deposit's range ends before it begins. They list every find
  and structure that's too late for its own deposit, and no others.

It's also proved that `bad_record` is returned exactly when there is one.

**Checked on every call:** that notes which give no sequence have a loop, that each loop's notes do
form one, and that each conflict's notes lead from its structure to what's too late for it. If a
check ever failed, the call would stop and return no answer.

**Only tested,** by examples or against a slow model on some two thousand generated sites:
- that a call ends and doesn't stop on a bug
- that the loops share no note and leave no loop out, and that when one wrong note about order is
  the only mistake, its loop is the shortest there is
- that each deposit is on the highest level it can be, how ties are broken, and which bad record is named
- that a conflict lists nothing twice and has no needless note
- the C interface and the demo

## Speed
hosts/c/large.c times the library. These are for about three notes to a context.

| The records | 10,000 contexts | 100,000 contexts |
|-|-:|-:|
| Sound, with a find in each context | 0.02 s | 1 s |
| With 100 wild notes that make loops | 0.2 s | 3 s |
| Every note at random, which makes thousands of loops | 2 s | minutes |

## Where things are
| Path | What it has |
|-|-|
| harris.stet | The call and its results |
| src/ | A module for each stage, with its tests |
| tests/model.tests | The slow model |
| hosts/c/ | The demo, what it prints, and the tests in C. test/hosts.sh builds and runs them |
| NOTES.md | Open questions, and the smaller rules |
