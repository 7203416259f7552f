// Times the library on large sites of awkward shapes, and checks the size of each answer.
// Its argument is the number of contexts, for each site that doesn't give its own.
//
// Each line of output names a site and a call, and ends with the limit on its time, if it has one.
// A call that's made by `enforce` has a limit, and one that's made by `report` doesn't.
#undef NDEBUG
#include <assert.h>
#include <stdarg.h>
#include <stdio.h>
#include <stdlib.h>
#include <time.h>

#include "harris.h"

enum { WIDTH = 20, NOTES_PER_CONTEXT = 8 };

// A call, and the kind of answer that it has to give.
typedef enum { SEQUENCE, LOOPS, DRAFT } Call;

// How many times as long as the sound site a site with mistakes may take. A pass over the whole site
// for each loop, or for its suspects, would take hundreds of times as long.
enum { MAX_LOOPS_RATIO = 8, MAX_DRAFT_RATIO = 20 };

static char name[64];
static const char *order;
static size_t count, note_count, find_count, structure_count;
static int64_t *contexts;
static harris_Note *notes;
static harris_Find *finds;
static harris_Structure *structures;
static harris_Heap heap;
static harris_SequenceOrProblem result;
static harris_DraftOrBadRecord draft;

static void number_from(size_t first) {
  for (size_t i = 0; i < count; i++) contexts[i] = first + i;
}

// Begins a site that has only its contexts, which are numbered from 0. It's named as by printf.
static void new_site(size_t size, const char *format, ...) {
  va_list arguments;
  va_start(arguments, format);
  vsnprintf(name, sizeof name, format, arguments);
  va_end(arguments);

  order = "";
  count = size;
  note_count = find_count = structure_count = 0;
  contexts = realloc(contexts, count * sizeof *contexts);
  notes = realloc(notes, count * NOTES_PER_CONTEXT * sizeof *notes);
  finds = realloc(finds, count * sizeof *finds);
  structures = realloc(structures, count * sizeof *structures);
  assert(contexts && notes && finds && structures);
  number_from(0);
}

// Replaces the last answer, and returns the milliseconds of processor time that the call took.
static double time_call(Call call) {
  harris_free_heap(&heap);
  heap = (harris_Heap){0};
  harris_Records records = {
    .contexts = {contexts, count},
    .notes = {notes, note_count},
    .finds = {finds, find_count},
    .structures = {structures, structure_count},
  };

  clock_t start = clock();
  harris_TryStatus status = call == DRAFT ? harris_try_build_draft(&heap, &records, &draft)
                                          : harris_try_build_sequence(&heap, &records, &result);
  double ms = 1000.0 * (clock() - start) / CLOCKS_PER_SEC;

  assert(status == harris_RETURNED);
  switch (call) {
    case SEQUENCE:
      assert(result.kind == harris_SequenceOrProblem_ok);
      break;
    case LOOPS:
      assert(result.kind == harris_SequenceOrProblem_failed);
      assert(result.failed.kind == harris_Problem_circular);
      break;
    case DRAFT:
      assert(draft.kind == harris_DraftOrBadRecord_ok);
      assert(draft.ok.sequence.deposit_of.size == count);
      break;
  }
  return ms;
}

// The best of three calls, so that a busy machine doesn't fail a test.
static double best_time(Call call) {
  double best = time_call(call);
  for (int i = 0; i < 2; i++) {
    double ms = time_call(call);
    if (ms < best) best = ms;
  }
  return best;
}

static void print_time(Call call, double ms, const char *limit) {
  static const char *const words[] = {[SEQUENCE] = "sequence", [LOOPS] = "loops", [DRAFT] = "draft"};
  printf("%-46s %-8s %-8s %8zu notes %6.0f ms  %s\n", name, words[call], order, note_count, ms, limit);
  fflush(stdout);
}

static void report(Call call) { print_time(call, time_call(call), "no limit"); }

// Times the site as it stands, to set the limits for when it has been made harder.
static double baseline(void) {
  double ms = best_time(SEQUENCE);
  print_time(SEQUENCE, ms, "no limit, and sets the next");
  return ms;
}

static void enforce(Call call, double limit_ms) {
  char limit[32];
  snprintf(limit, sizeof limit, "must be under %.0f ms", limit_ms);
  double ms = best_time(call);
  print_time(call, ms, limit);
  assert(ms < limit_ms);
}

static size_t random_below(size_t limit) {
  static uint64_t state = 1;
  state = state * 6364136223846793005u + 1442695040888963407u;
  return (state >> 33) % limit;
}

static void note(size_t subject, harris_Relation relation, size_t object) {
  assert(note_count < count * NOTES_PER_CONTEXT);
  notes[note_count++] = (harris_Note){.subject = subject, .relation = relation, .object = object};
}

static void above(size_t upper, size_t lower) { note(upper, harris_Relation_above, lower); }

static void one_deep_stack(void) {
  for (size_t i = 0; i + 1 < count; i++) above(contexts[i], contexts[i + 1]);
}

// Rows of WIDTH contexts. Each lies on two of the next row, and on one that's further down.
static void interleaved_rows(void) {
  for (size_t i = 0; i + WIDTH < count; i++) {
    size_t next_row = (i / WIDTH + 1) * WIDTH;
    above(i, i + WIDTH);
    above(i, next_row + (i + 1) % WIDTH);
    if (i + 3 * WIDTH < count) above(i, i + 3 * WIDTH);
  }
}

static void date_structure(size_t context, int64_t latest) {
  structures[structure_count++] = (harris_Structure){.context = context, .latest = {.is_some = true, .value = latest}};
}

static void put_a_coin_in_each(void) {
  for (size_t i = 0; i < count; i++) finds[find_count++] = (harris_Find){.context = i, .earliest = count - i};
}

static void sites_with_a_sequence(size_t size) {
  new_site(size, "rows, with dates");
  interleaved_rows();
  put_a_coin_in_each();
  for (size_t i = 0; i < count; i += 7) date_structure(i, count - i);
  report(SEQUENCE);
  assert(result.ok.links.size == 2 * (count - WIDTH) && result.ok.conflicts.size == 0);

  new_site(size, "a stack, each noted over the base");
  one_deep_stack();
  for (size_t i = 0; i + 1 < count; i++) above(i, count - 1);
  report(SEQUENCE);
  assert(result.ok.links.size == count - 1);

  new_site(size, "all the same deposit");
  for (size_t i = 1; i < count; i++) note(i, harris_Relation_same_as, random_below(i));
  report(SEQUENCE);
  assert(result.ok.deposits.size == 1);

  new_site(size, "every coin under one wrong date");
  one_deep_stack();
  put_a_coin_in_each();
  date_structure(0, 0);
  report(SEQUENCE);
  assert(result.ok.conflicts.data[0].too_late.size == count);

  new_site(size, "every date wrong");
  one_deep_stack();
  put_a_coin_in_each();
  for (size_t i = 0; i < count; i++) date_structure(i, -(int64_t)i);
  report(SEQUENCE);
  assert(result.ok.conflicts.size == count);
}

static void circular_sites(size_t size) {
  new_site(size, "one loop through everything");
  one_deep_stack();
  above(count - 1, 0);
  report(DRAFT);
  report(LOOPS);
  assert(result.failed.circular.data[0].notes.size == count);

  new_site(size, "rows, with the base over the top");
  interleaved_rows();
  above(count - 1, 0);
  report(DRAFT);
  report(LOOPS);
  assert(result.failed.circular.size == 1);

  new_site(size, "rows, with 100 wild notes");
  interleaved_rows();
  for (size_t i = 0; i < 100; i++) above(count / 2 + random_below(count / 2), random_below(count / 4));
  report(DRAFT);
  report(LOOPS);
  assert(result.failed.circular.size <= 100);

  new_site(size, "rows, each with a reversed note");
  interleaved_rows();
  for (size_t i = 0; i + WIDTH < count; i++) above(i + WIDTH, i);
  report(DRAFT);
  report(LOOPS);
  assert(result.failed.circular.size == count - WIDTH);

  new_site(size, "notes at random");
  for (size_t i = 0; i < 3 * count; i++) above(random_below(count), random_below(count));
  report(DRAFT);
  report(LOOPS);
  assert(result.failed.circular.size > 0);
}

static void enforce_quick_loops(double sound_ms) { enforce(LOOPS, MAX_LOOPS_RATIO * sound_ms); }

static void enforce_quick_draft(size_t loop_count, double sound_ms) {
  enforce(DRAFT, MAX_DRAFT_RATIO * sound_ms);
  assert(draft.ok.loops.size == loop_count);
}

static void one_wrong_note_around_a_street(size_t size) {
  new_site(size, "a street, with the base over the top");
  size_t top = 0, street = count / 2, base = count - 1;
  for (size_t i = top + 1; i < base; i++) {
    if (i == street) continue;
    above(i < street ? top : street, i);
    above(i, i < street ? street : base);
  }

  double sound_ms = baseline();
  above(base, top);
  enforce_quick_draft(1, sound_ms);
  enforce_quick_loops(sound_ms);
  assert(result.failed.circular.size == 1 && result.failed.circular.data[0].notes.size == 5);
}

// Fills the contexts from `top` to `base` with phases of random sizes, each between two floors.
// A phase is any number of short stacks, side by side.
static void random_phases(size_t top, size_t base) {
  size_t widest = 1 + (base - top) / (1 + random_below(3));
  for (size_t upper = top, lower; upper < base; upper = lower) {
    lower = upper + 1 + random_below(widest);
    if (lower > base) lower = base;

    size_t last = upper, height = 1 + random_below(3);
    for (size_t i = upper + 1; i < lower; i++) {
      above(last, i);
      last = random_below(height) ? i : upper;
      if (last == upper) above(i, lower);
    }
    above(last, lower);
  }
}

static void swap_notes(size_t i, size_t j) {
  harris_Note moved = notes[i];
  notes[i] = notes[j];
  notes[j] = moved;
}

static void swap_contexts(size_t i, size_t j) {
  int64_t moved = contexts[i];
  contexts[i] = contexts[j];
  contexts[j] = moved;
}

static void shuffle_notes(void) {
  for (size_t i = 1; i < note_count; i++) swap_notes(i, random_below(i + 1));
}

// Times a draft with the records as they were listed, then backward, and then shuffled.
static void enforce_quick_in_any_order(size_t loop_count, double sound_ms) {
  enforce_quick_draft(loop_count, sound_ms);

  order = "backward";
  for (size_t i = 0; i < count / 2; i++) swap_contexts(i, count - 1 - i);
  for (size_t i = 0; i < note_count / 2; i++) swap_notes(i, note_count - 1 - i);
  enforce_quick_draft(loop_count, sound_ms);

  order = "shuffled";
  for (size_t i = 1; i < count; i++) swap_contexts(i, random_below(i + 1));
  shuffle_notes();
  enforce_quick_draft(loop_count, sound_ms);
}

static size_t count_suspects(void) {
  size_t suspects = 0;
  for (size_t i = 0; i < draft.ok.loops.size; i++) {
    const harris_DraftLoop *loop = &draft.ok.loops.data[i];
    for (size_t j = 0; j < loop->statements.size; j++) suspects += loop->statements.data[j].is_suspect;
  }
  return suspects;
}

// Each site has its base noted over its top. Every other one also has notes repeated upside down.
static void mistakes_around_wide_layers(size_t size) {
  for (size_t variant = 0; variant < 8; variant++) {
    new_site(size, "wide phases with mistakes, %zu", variant);
    random_phases(0, count - 1);
    shuffle_notes();
    double sound_ms = baseline();

    size_t reversed = variant % 2 ? random_below(note_count) : 0;
    for (size_t i = 0; i < reversed; i++) above(notes[i].object, notes[i].subject);
    above(count - 1, 0);
    shuffle_notes();
    enforce_quick_loops(sound_ms);
  }
}

static void one_wrong_note_in_each_pit(size_t size) {
  new_site(size, "pits, each with a wrong note");
  for (size_t top = 0; top < count; top += 4) {
    for (size_t fill = top + 1; fill < top + 3; fill++) {
      above(top, fill);
      above(fill, top + 3);
    }
  }

  double sound_ms = baseline();
  for (size_t top = 0; top < count; top += 4) above(top + 3, top);
  enforce_quick_draft(count / 4, sound_ms);
  assert(draft.ok.set_aside.size == count / 4);
  enforce_quick_loops(sound_ms);
  assert(result.failed.circular.size == count / 4);
}

// Each site is a stack of small areas of random shapes, and most have their base noted over their top.
static void many_separate_mistakes(size_t size) {
  for (size_t area = 4; area <= 64; area *= 2) {
    new_site(size, "areas of %zu, most with a wrong note", area);
    for (size_t top = 0; top + area <= count; top += area) {
      random_phases(top, top + area - 1);
      if (top > 0) above(top - 1, top);
    }
    double sound_ms = baseline();

    size_t mistakes = 0;
    for (size_t top = 0; top + area <= count; top += area) {
      if (random_below(4) == 0) continue;
      above(top + area - 1, top);
      mistakes++;
    }
    shuffle_notes();
    enforce_quick_draft(mistakes, sound_ms);
    enforce_quick_loops(sound_ms);
    assert(result.failed.circular.size == mistakes);
  }
}

// Rows of contexts, where each lies on the one beneath it and on two others in the next few rows.
// A few are the same as their neighbours.
static void ordinary_site(size_t width) {
  for (size_t i = 0; i + width < count; i++) {
    size_t next_row = (i / width + 1) * width;
    above(i, i + width);
    for (int more = 0; more < 2; more++) {
      size_t lower = next_row + random_below(3 * width);
      if (lower < count) above(i, lower);
    }
    if (i + 1 < next_row && random_below(20) == 0) note(i, harris_Relation_same_as, i + 1);
  }
  put_a_coin_in_each();
  for (size_t i = 0; i < count; i += 70) date_structure(i, count - i + width);
}

static void fill_in_both_sheets(void) {
  for (size_t i = 0, written = note_count; i < written; i++) {
    bool is_same = notes[i].relation == harris_Relation_same_as;
    note(notes[i].object, is_same ? harris_Relation_same_as : harris_Relation_below, notes[i].subject);
  }
}

// The sites run from a single deep stack to a shallow field. Each slip names a context higher up.
static void drafts_with_twenty_slips(size_t size) {
  size_t widths[] = {1, 2, 5, 20, 100, 500};
  for (size_t variant = 0; variant < 2 * sizeof widths / sizeof *widths; variant++) {
    size_t width = widths[variant / 2];
    new_site(size, "rows of %zu, with twenty slips", width);
    ordinary_site(width);
    for (int slip = 0; slip < 20; slip++) {
      harris_Note *wrong = &notes[random_below(note_count)];
      wrong->object = random_below(wrong->subject + 1);
      if (slip % 5 == 0) wrong->relation = harris_Relation_same_as;
    }
    fill_in_both_sheets();
    if (variant % 2) {
      order = "shuffled";
      shuffle_notes();
    }

    if (count <= 10000) enforce(DRAFT, 1000);
    else report(DRAFT);
    assert(draft.ok.loops.size > 0 && draft.ok.loops.size <= 20);
  }
}

// Searching the contexts for 0 at each find would take many times as long as the site does without them.
static void many_unstratified_finds(size_t size) {
  new_site(size, "a stack, with unstratified finds");
  number_from(1);
  one_deep_stack();
  date_structure(1, 100);
  double bare_ms = baseline();

  while (find_count < count - 1) finds[find_count++] = (harris_Find){.context = 0, .earliest = 1600};
  finds[find_count++] = (harris_Find){.context = count, .earliest = 98};
  report(DRAFT);
  assert(draft.ok.sequence.conflicts.size == 0);

  enforce(SEQUENCE, 8 * bare_ms);
  assert(result.ok.deposits.size == count && result.ok.conflicts.size == 0);
  assert(result.ok.deposits.data[0].not_before.value.source.find == (int64_t)count - 1);
}

static void pits_over_one_floor(size_t size) {
  new_site(size, "pits over one floor, in %zu contexts", size);
  number_from(1);
  for (size_t i = 1; i < 5; i++) above(i, i + 1);
  for (size_t i = 7; i <= count / 2; i++) above(6, i);
  for (size_t fill = count / 2 + 1; fill < count; fill += 2) {
    above(5, fill);
    above(fill, fill + 1);
    note(fill + 1, harris_Relation_cuts, 6);
  }

  double sound_ms = baseline();
  for (size_t fill = count / 2 + 1; fill < count; fill += 2) above(fill + 1, fill);
  enforce_quick_in_any_order(count / 4, sound_ms);
  assert(count_suspects() == count / 2 && draft.ok.set_aside.size == count / 2);
  assert(draft.ok.sequence.links.size == count - 2);
}

static void pits_between_two_wide_spreads(bool has_wild_note) {
  new_site(40000, "pits between two wide spreads%s", has_wild_note ? ", and a wild note" : "");
  number_from(1);
  for (size_t i = 4; i <= 8000; i++) {
    note(i, harris_Relation_below, 1);
    above(i, 2);
  }
  for (size_t i = 8001; i <= 16000; i++) above(3, i);
  for (size_t i = 8001; has_wild_note && i < 16000; i++) above(i, 16000);
  for (size_t fill = 16001; fill < count; fill += 3) {
    above(2, fill);
    above(fill, fill + 1);
    above(fill + 1, fill + 2);
    note(fill + 2, harris_Relation_cuts, 3);
  }

  double sound_ms = baseline();
  for (size_t fill = 16001; fill < count; fill += 3) above(fill + 2, fill);
  if (has_wild_note) {
    // Everything now leads to everything else, though the pits' loops still don't touch.
    above(16000, 1);
    enforce_quick_in_any_order(8000, sound_ms);
  } else {
    enforce_quick_in_any_order(8000, sound_ms);
    assert(count_suspects() == 24000 && draft.ok.set_aside.size == 24000);
  }
}

// Each site has pits of random shapes, with each base noted over its top. They hang from phases of any
// size and shape, and cut into others, either all at one floor or anywhere.
static void separate_mistakes_among_phases(size_t size) {
  for (size_t variant = 0; variant < 12; variant++) {
    new_site(size, "pits among phases, %zu", variant);
    size_t first = 2 + random_below(count / 3), floor = count - 2 - random_below(count / 3);
    size_t pit = 2 + variant * variant / 4, scatter = variant % 3 == 2;
    size_t cut = variant % 2 ? pit - 1 : random_below(pit);
    random_phases(0, first - 1);
    random_phases(floor, count - 1);
    for (size_t top = first; top + pit <= floor; top += pit) {
      above(first - 1 - scatter * random_below(first), top);
      if (variant % 2) {
        for (size_t i = top + 1; i < top + pit; i++) above(i - 1, i);
      } else {
        random_phases(top, top + pit - 1);
      }
      above(top + cut, floor + scatter * random_below(count - floor));
    }

    double sound_ms = baseline();
    for (size_t top = first; top + pit <= floor; top += pit) above(top + pit - 1, top);
    enforce_quick_in_any_order((floor - first) / pit, sound_ms);
  }
}

// Some or all of the notes are repeated upside down. Each is a mistake of its own, though their loops
// lead to each other, and many meet at the topsoil, a floor or the base.
static void notes_that_were_read_backward(size_t size) {
  for (size_t one_in = 1; one_in <= 32; one_in *= 2) {
    new_site(size, "phases, with 1 note in %zu read backward", one_in);
    random_phases(1, count - 2);
    for (size_t i = 1; i < count - 1; i++) {
      if (random_below(2)) above(0, i);
      if (random_below(2)) above(i, count - 1);
    }

    double sound_ms = baseline();
    size_t written = note_count;
    for (size_t i = 0; i < written; i++) {
      if (random_below(one_in) == 0) above(notes[i].object, notes[i].subject);
    }
    enforce_quick_in_any_order(note_count - written, sound_ms);
  }
}

int main(int argc, char **argv) {
  size_t size = argc > 1 ? strtoul(argv[1], NULL, 10) : 10000;
  assert(size >= 1000 && size % WIDTH == 0);

  sites_with_a_sequence(size);
  circular_sites(size);
  one_wrong_note_around_a_street(size);
  mistakes_around_wide_layers(size);
  one_wrong_note_in_each_pit(size);
  many_separate_mistakes(size);
  drafts_with_twenty_slips(size);
  many_unstratified_finds(size);
  separate_mistakes_among_phases(size);
  notes_that_were_read_backward(size);
  pits_over_one_floor(size);
  pits_over_one_floor(100000);
  pits_between_two_wide_spreads(false);
  pits_between_two_wide_spreads(true);
}
