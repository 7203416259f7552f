// Times the library on large sites of awkward shapes, and checks the size of each answer.
// Its argument is the number of contexts, for all but the last three sites.
#undef NDEBUG
#include <assert.h>
#include <stdio.h>
#include <stdlib.h>
#include <time.h>

#include "harris.h"

enum { WIDTH = 20, NOTES_PER_CONTEXT = 8 };

static size_t count, note_count, find_count, structure_count;
static int64_t *contexts;
static harris_Note *notes;
static harris_Find *finds;
static harris_Structure *structures;
static harris_Heap heap;
static harris_SequenceOrProblem result;
static harris_DraftOrBadRecord draft;

static size_t random_below(size_t limit) {
  static uint64_t state = 1;
  state = state * 6364136223846793005u + 1442695040888963407u;
  return (state >> 33) % limit;
}

static void note(size_t subject, harris_Relation relation, size_t object) {
  assert(note_count < count * NOTES_PER_CONTEXT);
  notes[note_count++] = (harris_Note){.subject = subject, .relation = relation, .object = object};
}

static void above(size_t upper, size_t lower) { note(upper, harris_Relation_above, lower); }

static void one_deep_stack(void) {
  for (size_t i = 0; i + 1 < count; i++) above(i, i + 1);
}

// Rows of WIDTH contexts. Each lies on two of the next row, and on one that's further down.
static void interleaved_rows(void) {
  for (size_t i = 0; i + WIDTH < count; i++) {
    size_t next_row = (i / WIDTH + 1) * WIDTH;
    above(i, i + WIDTH);
    above(i, next_row + (i + 1) % WIDTH);
    if (i + 3 * WIDTH < count) above(i, i + 3 * WIDTH);
  }
}

// Frees the last answer, and returns the records to pass for the next.
static harris_Records prepare_call(void) {
  harris_free_heap(&heap);
  heap = (harris_Heap){0};
  return (harris_Records){
    .contexts = {contexts, count},
    .notes = {notes, note_count},
    .finds = {finds, find_count},
    .structures = {structures, structure_count},
  };
}

// Passes the records to the library, and returns the milliseconds of processor time that it took.
static double call(int expected_kind) {
  harris_Records records = prepare_call();
  clock_t start = clock();
  assert(harris_try_build_sequence(&heap, &records, &result) == harris_RETURNED);
  assert(result.kind == expected_kind);
  return 1000.0 * (clock() - start) / CLOCKS_PER_SEC;
}

static double call_for_draft(void) {
  harris_Records records = prepare_call();
  clock_t start = clock();
  assert(harris_try_build_draft(&heap, &records, &draft) == harris_RETURNED);
  assert(draft.kind == harris_DraftOrBadRecord_ok && draft.ok.sequence.deposit_of.size == count);
  return 1000.0 * (clock() - start) / CLOCKS_PER_SEC;
}

static void print_time(const char *name, double ms) {
  printf("%-36s %8zu notes %8.0f ms\n", name, note_count, ms);
  fflush(stdout);
}

// Prints a site's time, and empties the records for the next.
static void finish(const char *name, double ms) {
  print_time(name, ms);
  note_count = find_count = structure_count = 0;
}

static const harris_Sequence *sequence(const char *name) {
  finish(name, call(harris_SequenceOrProblem_ok));
  return &result.ok;
}

static const harris_LoopList *loops(const char *name) {
  print_time("a draft of the next site", call_for_draft());
  finish(name, call(harris_SequenceOrProblem_failed));
  assert(result.failed.kind == harris_Problem_circular);
  return &result.failed.circular;
}

static void date_structure(size_t context, int64_t latest) {
  structures[structure_count++] = (harris_Structure){.context = context, .latest = {.is_some = true, .value = latest}};
}

static void put_a_coin_in_each(void) {
  for (size_t i = 0; i < count; i++) finds[find_count++] = (harris_Find){.context = i, .earliest = count - i};
}

static void sites_with_a_sequence(void) {
  interleaved_rows();
  put_a_coin_in_each();
  for (size_t i = 0; i < count; i += 7) date_structure(i, count - i);
  const harris_Sequence *dated = sequence("rows, with dates");
  assert(dated->links.size == 2 * (count - WIDTH) && dated->conflicts.size == 0);

  one_deep_stack();
  for (size_t i = 0; i + 1 < count; i++) above(i, count - 1);
  assert(sequence("a stack, each noted over the base")->links.size == count - 1);

  for (size_t i = 1; i < count; i++) note(i, harris_Relation_same_as, random_below(i));
  assert(sequence("all the same deposit")->deposits.size == 1);

  one_deep_stack();
  put_a_coin_in_each();
  date_structure(0, 0);
  assert(sequence("every coin under one wrong date")->conflicts.data[0].too_late.size == count);

  one_deep_stack();
  put_a_coin_in_each();
  for (size_t i = 0; i < count; i++) date_structure(i, -(int64_t)i);
  assert(sequence("every date wrong")->conflicts.size == count);
}

static void circular_sites(void) {
  one_deep_stack();
  above(count - 1, 0);
  assert(loops("one loop through everything")->data[0].notes.size == count);

  interleaved_rows();
  above(count - 1, 0);
  assert(loops("rows, with the base over the top")->size == 1);

  interleaved_rows();
  for (size_t i = 0; i < 100; i++) above(count / 2 + random_below(count / 2), random_below(count / 4));
  assert(loops("rows, with 100 wild notes")->size <= 100);

  interleaved_rows();
  for (size_t i = 0; i + WIDTH < count; i++) above(i + WIDTH, i);
  assert(loops("rows, each with a reversed note")->size == count - WIDTH);

  for (size_t i = 0; i < 3 * count; i++) above(random_below(count), random_below(count));
  assert(loops("notes at random")->size > 0);
}

// The best of three calls, so that a busy machine doesn't fail a test.
static double best_time(int expected_kind) {
  double best = call(expected_kind);
  for (int i = 0; i < 2; i++) {
    double ms = call(expected_kind);
    if (ms < best) best = ms;
  }
  return best;
}

// Finding a site's loops should take about as long as sequencing it did before it had mistakes.
static void expect_quick_loops(const char *name, double sound_ms) {
  double ms = best_time(harris_SequenceOrProblem_failed);
  finish(name, ms);
  assert(result.failed.kind == harris_Problem_circular);
  assert(ms < 8 * sound_ms);
}

static double best_draft_time(void) {
  double best = call_for_draft();
  for (int i = 0; i < 2; i++) {
    double ms = call_for_draft();
    if (ms < best) best = ms;
  }
  return best;
}

// A pass over the whole site for each loop's suspects would take hundreds of times as long.
static void expect_quick_draft(size_t loop_count, double sound_ms) {
  double ms = best_draft_time();
  print_time("a draft of the next site", ms);
  assert(draft.ok.loops.size == loop_count && ms < 20 * sound_ms);
}

static void one_wrong_note_around_a_street(void) {
  size_t top = 0, street = count / 2, base = count - 1;
  for (size_t i = top + 1; i < base; i++) {
    if (i == street) continue;
    above(i < street ? top : street, i);
    above(i, i < street ? street : base);
  }

  double sound_ms = best_time(harris_SequenceOrProblem_ok);
  above(base, top);
  expect_quick_draft(1, sound_ms);
  expect_quick_loops("a street, with the base over the top", sound_ms);
  assert(result.failed.circular.size == 1 && result.failed.circular.data[0].notes.size == 5);
}

// Fills the contexts from `top` to `base` with phases of random sizes, each between two floors.
// A phase is any number of short stacks, side by side.
static void random_phases(size_t top, size_t base) {
  size_t widest = 1 + (base - top) / (1 + random_below(3));
  for (size_t upper = top, lower; upper < base; upper = lower) {
    lower = upper + 1 + random_below(widest);
    if (lower > base) lower = base;

    size_t last = upper, height = 1 + random_below(3);
    for (size_t i = upper + 1; i < lower; i++) {
      above(last, i);
      last = random_below(height) ? i : upper;
      if (last == upper) above(i, lower);
    }
    above(last, lower);
  }
}

static void swap_notes(size_t i, size_t j) {
  harris_Note moved = notes[i];
  notes[i] = notes[j];
  notes[j] = moved;
}

static void swap_contexts(size_t i, size_t j) {
  int64_t moved = contexts[i];
  contexts[i] = contexts[j];
  contexts[j] = moved;
}

static void shuffle_notes(void) {
  for (size_t i = 1; i < note_count; i++) swap_notes(i, random_below(i + 1));
}

// Times a draft with the records as they were listed, then backward, and then shuffled.
static void expect_quick_in_any_order(const char *name, size_t loop_count, double sound_ms) {
  expect_quick_draft(loop_count, sound_ms);

  for (size_t i = 0; i < count / 2; i++) swap_contexts(i, count - 1 - i);
  for (size_t i = 0; i < note_count / 2; i++) swap_notes(i, note_count - 1 - i);
  expect_quick_draft(loop_count, sound_ms);

  for (size_t i = 1; i < count; i++) swap_contexts(i, random_below(i + 1));
  shuffle_notes();
  expect_quick_draft(loop_count, sound_ms);
  printf("%-51s %8.0f ms without its slips\n", name, sound_ms);
  note_count = 0;
}

static size_t count_suspects(void) {
  size_t suspects = 0;
  for (size_t i = 0; i < draft.ok.loops.size; i++) {
    const harris_DraftLoop *loop = &draft.ok.loops.data[i];
    for (size_t j = 0; j < loop->statements.size; j++) suspects += loop->statements.data[j].is_suspect;
  }
  return suspects;
}

// Each site has its base noted over its top. Every other one also has notes repeated upside down.
static void mistakes_around_wide_layers(void) {
  for (int site = 0; site < 8; site++) {
    random_phases(0, count - 1);
    shuffle_notes();
    double sound_ms = best_time(harris_SequenceOrProblem_ok);

    size_t reversed = site % 2 ? random_below(note_count) : 0;
    for (size_t i = 0; i < reversed; i++) above(notes[i].object, notes[i].subject);
    above(count - 1, 0);
    shuffle_notes();
    expect_quick_loops("wide phases, with mistakes", sound_ms);
  }
}

static void one_wrong_note_in_each_pit(void) {
  for (size_t top = 0; top < count; top += 4) {
    for (size_t fill = top + 1; fill < top + 3; fill++) {
      above(top, fill);
      above(fill, top + 3);
    }
  }

  double sound_ms = best_time(harris_SequenceOrProblem_ok);
  for (size_t top = 0; top < count; top += 4) above(top + 3, top);
  expect_quick_draft(count / 4, sound_ms);
  assert(draft.ok.set_aside.size == count / 4);
  expect_quick_loops("pits, each with a wrong note", sound_ms);
  assert(result.failed.circular.size == count / 4);
}

// Each site is a stack of small areas of random shapes, and most have their base noted over their top.
static void many_separate_mistakes(void) {
  for (size_t area = 4; area <= 64; area *= 2) {
    for (size_t top = 0; top + area <= count; top += area) {
      random_phases(top, top + area - 1);
      if (top > 0) above(top - 1, top);
    }
    double sound_ms = best_time(harris_SequenceOrProblem_ok);

    size_t mistakes = 0;
    for (size_t top = 0; top + area <= count; top += area) {
      if (random_below(4) == 0) continue;
      above(top + area - 1, top);
      mistakes++;
    }
    shuffle_notes();
    expect_quick_draft(mistakes, sound_ms);
    expect_quick_loops("small areas, with a wrong note each", sound_ms);
    assert(result.failed.circular.size == mistakes);
  }
}

// Rows of contexts, where each lies on the one beneath it and on two others in the next few rows.
// A few are the same as their neighbours.
static void ordinary_site(size_t width) {
  for (size_t i = 0; i + width < count; i++) {
    size_t next_row = (i / width + 1) * width;
    above(i, i + width);
    for (int more = 0; more < 2; more++) {
      size_t lower = next_row + random_below(3 * width);
      if (lower < count) above(i, lower);
    }
    if (i + 1 < next_row && random_below(20) == 0) note(i, harris_Relation_same_as, i + 1);
  }
  put_a_coin_in_each();
  for (size_t i = 0; i < count; i += 70) date_structure(i, count - i + width);
}

static void fill_in_both_sheets(void) {
  for (size_t i = 0, written = note_count; i < written; i++) {
    bool is_same = notes[i].relation == harris_Relation_same_as;
    note(notes[i].object, is_same ? harris_Relation_same_as : harris_Relation_below, notes[i].subject);
  }
}

// The sites run from a single deep stack to a shallow field. Each slip names a context higher up.
static void drafts_with_twenty_slips(void) {
  size_t widths[] = {1, 2, 5, 20, 100, 500};
  for (size_t site = 0; site < 2 * sizeof widths / sizeof *widths; site++) {
    size_t width = widths[site / 2];
    ordinary_site(width);
    for (int slip = 0; slip < 20; slip++) {
      harris_Note *wrong = &notes[random_below(note_count)];
      wrong->object = random_below(wrong->subject + 1);
      if (slip % 5 == 0) wrong->relation = harris_Relation_same_as;
    }
    fill_in_both_sheets();
    if (site % 2) shuffle_notes();

    double ms = best_draft_time();
    char name[64];
    snprintf(name, sizeof name, "a draft, %zu wide, with %zu loops", width, draft.ok.loops.size);
    finish(name, ms);
    assert(draft.ok.loops.size > 0 && draft.ok.loops.size <= 20);
    assert(count > 10000 || ms < 1000);
  }
}

// The other sites list 0, so this one renumbers it. Searching the contexts for 0 at each find would
// take many times as long as the site does without them.
static void many_unstratified_finds(void) {
  one_deep_stack();
  contexts[0] = notes[0].subject = count;
  date_structure(count, 100);
  double bare_ms = best_time(harris_SequenceOrProblem_ok);

  while (find_count < count - 1) finds[find_count++] = (harris_Find){.context = 0, .earliest = 1600};
  finds[find_count++] = (harris_Find){.context = count - 1, .earliest = 98};
  print_time("a draft of the next site", call_for_draft());
  assert(draft.ok.sequence.conflicts.size == 0);

  double ms = best_time(harris_SequenceOrProblem_ok);
  finish("a stack, with unstratified finds", ms);
  assert(result.ok.deposits.size == count && result.ok.conflicts.size == 0 && ms < 8 * bare_ms);
  assert(result.ok.deposits.data[0].not_before.value.source.find == (int64_t)count - 1);
  contexts[0] = 0;
}

// Makes room for sites of this many contexts, and numbers those from `first`.
static void set_size(size_t size, size_t first) {
  count = size;
  contexts = realloc(contexts, count * sizeof *contexts);
  notes = realloc(notes, count * NOTES_PER_CONTEXT * sizeof *notes);
  finds = realloc(finds, count * sizeof *finds);
  structures = realloc(structures, count * sizeof *structures);
  assert(contexts && notes && finds && structures);
  for (size_t i = 0; i < count; i++) contexts[i] = first + i;
}

static void pits_over_one_floor(size_t size) {
  set_size(size, 1);
  for (size_t i = 1; i < 5; i++) above(i, i + 1);
  for (size_t i = 7; i <= count / 2; i++) above(6, i);
  for (size_t fill = count / 2 + 1; fill < count; fill += 2) {
    above(5, fill);
    above(fill, fill + 1);
    note(fill + 1, harris_Relation_cuts, 6);
  }

  double sound_ms = best_time(harris_SequenceOrProblem_ok);
  for (size_t fill = count / 2 + 1; fill < count; fill += 2) above(fill + 1, fill);
  expect_quick_in_any_order("pits over one floor", count / 4, sound_ms);
  assert(count_suspects() == count / 2 && draft.ok.set_aside.size == count / 2);
  assert(draft.ok.sequence.links.size == count - 2);
}

static void pits_between_two_wide_spreads(bool has_wild_note) {
  set_size(40000, 1);
  for (size_t i = 4; i <= 8000; i++) {
    note(i, harris_Relation_below, 1);
    above(i, 2);
  }
  for (size_t i = 8001; i <= 16000; i++) above(3, i);
  for (size_t i = 8001; has_wild_note && i < 16000; i++) above(i, 16000);
  for (size_t fill = 16001; fill < count; fill += 3) {
    above(2, fill);
    above(fill, fill + 1);
    above(fill + 1, fill + 2);
    note(fill + 2, harris_Relation_cuts, 3);
  }

  double sound_ms = best_time(harris_SequenceOrProblem_ok);
  for (size_t fill = 16001; fill < count; fill += 3) above(fill + 2, fill);
  if (has_wild_note) {
    // Everything now leads to everything else, though the pits' loops still don't touch.
    above(16000, 1);
    expect_quick_in_any_order("the same, with a wild note", 8000, sound_ms);
  } else {
    expect_quick_in_any_order("pits between two wide spreads", 8000, sound_ms);
    assert(count_suspects() == 24000 && draft.ok.set_aside.size == 24000);
  }
}

// Each site has pits of random shapes, with each base noted over its top. They hang from phases of any
// size and shape, and cut into others, either all at one floor or anywhere.
static void separate_mistakes_among_phases(size_t size) {
  for (size_t site = 0; site < 12; site++) {
    set_size(size, 0);
    size_t first = 2 + random_below(count / 3), floor = count - 2 - random_below(count / 3);
    size_t pit = 2 + site * site / 4, scatter = site % 3 == 2, cut = site % 2 ? pit - 1 : random_below(pit);
    random_phases(0, first - 1);
    random_phases(floor, count - 1);
    for (size_t top = first; top + pit <= floor; top += pit) {
      above(first - 1 - scatter * random_below(first), top);
      if (site % 2) {
        for (size_t i = top + 1; i < top + pit; i++) above(i - 1, i);
      } else {
        random_phases(top, top + pit - 1);
      }
      above(top + cut, floor + scatter * random_below(count - floor));
    }

    double sound_ms = best_time(harris_SequenceOrProblem_ok);
    for (size_t top = first; top + pit <= floor; top += pit) above(top + pit - 1, top);
    expect_quick_in_any_order("pits among phases", (floor - first) / pit, sound_ms);
  }
}

// Some or all of the notes are repeated upside down. Each is a mistake of its own, though their loops
// lead to each other, and many meet at the topsoil, a floor or the base.
static void notes_that_were_read_backward(size_t size) {
  for (size_t one_in = 1; one_in <= 32; one_in *= 2) {
    set_size(size, 0);
    random_phases(1, count - 2);
    for (size_t i = 1; i < count - 1; i++) {
      if (random_below(2)) above(0, i);
      if (random_below(2)) above(i, count - 1);
    }

    double sound_ms = best_time(harris_SequenceOrProblem_ok);
    size_t written = note_count;
    for (size_t i = 0; i < written; i++) {
      if (random_below(one_in) == 0) above(notes[i].object, notes[i].subject);
    }
    expect_quick_in_any_order("phases, with notes read backward", note_count - written, sound_ms);
  }
}

int main(int argc, char **argv) {
  size_t size = argc > 1 ? strtoul(argv[1], NULL, 10) : 10000;
  assert(size >= 1000 && size % WIDTH == 0);
  set_size(size, 0);

  sites_with_a_sequence();
  circular_sites();
  one_wrong_note_around_a_street();
  mistakes_around_wide_layers();
  one_wrong_note_in_each_pit();
  many_separate_mistakes();
  drafts_with_twenty_slips();
  many_unstratified_finds();

  separate_mistakes_among_phases(size);
  notes_that_were_read_backward(size);
  pits_over_one_floor(size);
  pits_over_one_floor(100000);
  pits_between_two_wide_spreads(false);
  pits_between_two_wide_spreads(true);
}
