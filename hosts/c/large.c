// Times the library on large sites of awkward shapes, and checks the size of each answer.
// Its argument is the number of contexts, for each site that doesn't give its own.
// The sites share nothing, so they can be run in any order.
//
// Each line of output names a site and a call, and ends with the limit on its time, if it has one.
// A call that's made by `enforce` has a limit, and one that's made by `report` doesn't.
#undef NDEBUG
#include <assert.h>
#include <stdlib.h>

#include "timed_site.h"

enum { WIDTH = 20 };

// ---- Shapes that sites are made of ----

static void one_deep_stack(Site *site) {
  for (size_t i = 0; i + 1 < site->size; i++) above(site, site->contexts[i], site->contexts[i + 1]);
}

// Rows of WIDTH contexts. Each lies on two of the next row, and on one that's further down.
static void interleaved_rows(Site *site) {
  for (size_t i = 0; i + WIDTH < site->size; i++) {
    size_t next_row = (i / WIDTH + 1) * WIDTH;
    above(site, i, i + WIDTH);
    above(site, i, next_row + (i + 1) % WIDTH);
    if (i + 3 * WIDTH < site->size) above(site, i, i + 3 * WIDTH);
  }
}

static void put_a_coin_in_each(Site *site) {
  for (size_t i = 0; i < site->size; i++) put_a_coin(site, i, site->size - i);
}

// Fills the contexts from `top` to `base` with phases of random sizes, each between two floors.
// A phase is any number of short stacks, side by side.
static void random_phases(Site *site, size_t top, size_t base) {
  size_t widest = 1 + (base - top) / (1 + random_below(site, 3));
  for (size_t upper = top, lower; upper < base; upper = lower) {
    lower = upper + 1 + random_below(site, widest);
    if (lower > base) lower = base;

    size_t last = upper, height = 1 + random_below(site, 3);
    for (size_t i = upper + 1; i < lower; i++) {
      above(site, last, i);
      last = random_below(site, height) ? i : upper;
      if (last == upper) above(site, i, lower);
    }
    above(site, last, lower);
  }
}

// Rows of contexts, where each lies on the one beneath it and on two others in the next few rows.
// A few are the same as their neighbours.
static void ordinary_site(Site *site, size_t width) {
  for (size_t i = 0; i + width < site->size; i++) {
    size_t next_row = (i / width + 1) * width;
    above(site, i, i + width);
    for (int more = 0; more < 2; more++) {
      size_t lower = next_row + random_below(site, 3 * width);
      if (lower < site->size) above(site, i, lower);
    }
    if (i + 1 < next_row && random_below(site, 20) == 0) note(site, i, harris_Relation_same_as, i + 1);
  }
  put_a_coin_in_each(site);
  for (size_t i = 0; i < site->size; i += 70) date_structure(site, i, site->size - i + width);
}

static void fill_in_both_sheets(Site *site) {
  for (size_t i = 0, written = site->note_count; i < written; i++) {
    harris_Note first = site->notes[i];
    bool is_same = first.relation == harris_Relation_same_as;
    note(site, first.object, is_same ? harris_Relation_same_as : harris_Relation_below, first.subject);
  }
}

// ---- Sites that only report their times ----

static void sites_with_a_sequence(size_t size) {
  Site *site = new_site(size, "rows, with dates");
  interleaved_rows(site);
  put_a_coin_in_each(site);
  for (size_t i = 0; i < size; i += 7) date_structure(site, i, size - i);
  report(site, SEQUENCE);
  assert(site->result.ok.links.size == 2 * (size - WIDTH) && site->result.ok.conflicts.size == 0);
  free_site(site);

  site = new_site(size, "a stack, each noted over the base");
  one_deep_stack(site);
  for (size_t i = 0; i + 1 < size; i++) above(site, i, size - 1);
  report(site, SEQUENCE);
  assert(site->result.ok.links.size == size - 1);
  free_site(site);

  site = new_site(size, "all the same deposit");
  for (size_t i = 1; i < size; i++) note(site, i, harris_Relation_same_as, random_below(site, i));
  report(site, SEQUENCE);
  assert(site->result.ok.deposits.size == 1);
  free_site(site);

  site = new_site(size, "every coin under one wrong date");
  one_deep_stack(site);
  put_a_coin_in_each(site);
  date_structure(site, 0, 0);
  report(site, SEQUENCE);
  assert(site->result.ok.conflicts.data[0].too_late.size == size);
  free_site(site);

  site = new_site(size, "every date wrong");
  one_deep_stack(site);
  put_a_coin_in_each(site);
  for (size_t i = 0; i < size; i++) date_structure(site, i, -(int64_t)i);
  report(site, SEQUENCE);
  assert(site->result.ok.conflicts.size == size);
  free_site(site);
}

static void circular_sites(size_t size) {
  Site *site = new_site(size, "one loop through everything");
  one_deep_stack(site);
  above(site, size - 1, 0);
  report(site, DRAFT);
  report(site, LOOPS);
  assert(site->result.failed.circular.data[0].notes.size == size);
  free_site(site);

  site = new_site(size, "rows, with the base over the top");
  interleaved_rows(site);
  above(site, size - 1, 0);
  report(site, DRAFT);
  report(site, LOOPS);
  assert(site->result.failed.circular.size == 1);
  free_site(site);

  site = new_site(size, "rows, with 100 wild notes");
  interleaved_rows(site);
  for (size_t i = 0; i < 100; i++) {
    above(site, size / 2 + random_below(site, size / 2), random_below(site, size / 4));
  }
  report(site, DRAFT);
  report(site, LOOPS);
  assert(site->result.failed.circular.size <= 100);
  free_site(site);

  site = new_site(size, "rows, each with a reversed note");
  interleaved_rows(site);
  for (size_t i = 0; i + WIDTH < size; i++) above(site, i + WIDTH, i);
  report(site, DRAFT);
  report(site, LOOPS);
  assert(site->result.failed.circular.size == size - WIDTH);
  free_site(site);

  site = new_site(size, "notes at random");
  for (size_t i = 0; i < 3 * size; i++) above(site, random_below(site, size), random_below(site, size));
  report(site, DRAFT);
  report(site, LOOPS);
  assert(site->result.failed.circular.size > 0);
  free_site(site);
}

// ---- Sites that enforce a limit ----

// How many times as long as the sound site a site with mistakes may take. A pass over the whole site
// for each loop, or for its suspects, would take hundreds of times as long.
enum { MAX_LOOPS_RATIO = 8, MAX_DRAFT_RATIO = 20 };

static void enforce_quick_loops(Site *site, double sound_ms) {
  enforce(site, LOOPS, MAX_LOOPS_RATIO * sound_ms);
}

static void enforce_quick_draft(Site *site, size_t loop_count, double sound_ms) {
  enforce(site, DRAFT, MAX_DRAFT_RATIO * sound_ms);
  assert(site->draft.ok.loops.size == loop_count);
}

// Times a draft with the records as they were listed, then backward, and then shuffled.
static void enforce_quick_in_any_order(Site *site, size_t loop_count, double sound_ms) {
  enforce_quick_draft(site, loop_count, sound_ms);

  site->order = "backward";
  for (size_t i = 0; i < site->size / 2; i++) swap_contexts(site, i, site->size - 1 - i);
  for (size_t i = 0; i < site->note_count / 2; i++) swap_notes(site, i, site->note_count - 1 - i);
  enforce_quick_draft(site, loop_count, sound_ms);

  site->order = "shuffled";
  for (size_t i = 1; i < site->size; i++) swap_contexts(site, i, random_below(site, i + 1));
  shuffle_notes(site);
  enforce_quick_draft(site, loop_count, sound_ms);
}

static size_t count_suspects(Site *site) {
  size_t suspects = 0;
  for (size_t i = 0; i < site->draft.ok.loops.size; i++) {
    const harris_DraftLoop *loop = &site->draft.ok.loops.data[i];
    for (size_t j = 0; j < loop->statements.size; j++) suspects += loop->statements.data[j].is_suspect;
  }
  return suspects;
}

static void one_wrong_note_around_a_street(size_t size) {
  Site *site = new_site(size, "a street, with the base over the top");
  size_t top = 0, street = size / 2, base = size - 1;
  for (size_t i = top + 1; i < base; i++) {
    if (i == street) continue;
    above(site, i < street ? top : street, i);
    above(site, i, i < street ? street : base);
  }

  double sound_ms = baseline(site);
  above(site, base, top);
  enforce_quick_draft(site, 1, sound_ms);
  enforce_quick_loops(site, sound_ms);
  assert(site->result.failed.circular.size == 1 && site->result.failed.circular.data[0].notes.size == 5);
  free_site(site);
}

// Each site has its base noted over its top. Every other one also has notes repeated upside down.
static void mistakes_around_wide_layers(size_t size) {
  for (size_t variant = 0; variant < 8; variant++) {
    Site *site = new_site(size, "wide phases with mistakes, %zu", variant);
    site->random_state = variant;
    random_phases(site, 0, size - 1);
    shuffle_notes(site);
    double sound_ms = baseline(site);

    size_t reversed = variant % 2 ? random_below(site, site->note_count) : 0;
    for (size_t i = 0; i < reversed; i++) above(site, site->notes[i].object, site->notes[i].subject);
    above(site, size - 1, 0);
    shuffle_notes(site);
    enforce_quick_loops(site, sound_ms);
    free_site(site);
  }
}

static void one_wrong_note_in_each_pit(size_t size) {
  Site *site = new_site(size, "pits, each with a wrong note");
  for (size_t top = 0; top < size; top += 4) {
    for (size_t fill = top + 1; fill < top + 3; fill++) {
      above(site, top, fill);
      above(site, fill, top + 3);
    }
  }

  double sound_ms = baseline(site);
  for (size_t top = 0; top < size; top += 4) above(site, top + 3, top);
  enforce_quick_draft(site, size / 4, sound_ms);
  assert(site->draft.ok.set_aside.size == size / 4);
  enforce_quick_loops(site, sound_ms);
  assert(site->result.failed.circular.size == size / 4);
  free_site(site);
}

// Each site is a stack of small areas of random shapes, and most have their base noted over their top.
static void many_separate_mistakes(size_t size) {
  for (size_t area = 4; area <= 64; area *= 2) {
    Site *site = new_site(size, "areas of %zu, most with a wrong note", area);
    site->random_state = area;
    for (size_t top = 0; top + area <= size; top += area) {
      random_phases(site, top, top + area - 1);
      if (top > 0) above(site, top - 1, top);
    }
    double sound_ms = baseline(site);

    size_t mistakes = 0;
    for (size_t top = 0; top + area <= size; top += area) {
      if (random_below(site, 4) == 0) continue;
      above(site, top + area - 1, top);
      mistakes++;
    }
    shuffle_notes(site);
    enforce_quick_draft(site, mistakes, sound_ms);
    enforce_quick_loops(site, sound_ms);
    assert(site->result.failed.circular.size == mistakes);
    free_site(site);
  }
}

// The sites run from a single deep stack to a shallow field. Each slip names a context higher up.
static void drafts_with_twenty_slips(size_t size) {
  size_t widths[] = {1, 2, 5, 20, 100, 500};
  for (size_t variant = 0; variant < 2 * sizeof widths / sizeof *widths; variant++) {
    size_t width = widths[variant / 2];
    Site *site = new_site(size, "rows of %zu, with twenty slips", width);
    site->random_state = variant;
    ordinary_site(site, width);
    for (int slip = 0; slip < 20; slip++) {
      harris_Note *wrong = &site->notes[random_below(site, site->note_count)];
      wrong->object = random_below(site, wrong->subject + 1);
      if (slip % 5 == 0) wrong->relation = harris_Relation_same_as;

      // In a shallow field they might all close no loop, so the last names the top of its own column.
      if (slip == 19) wrong->object = wrong->subject % width;
    }
    fill_in_both_sheets(site);
    if (variant % 2) {
      site->order = "shuffled";
      shuffle_notes(site);
    }

    if (size <= 10000) enforce(site, DRAFT, 1000);
    else report(site, DRAFT);
    assert(site->draft.ok.loops.size > 0 && site->draft.ok.loops.size <= 20);
    free_site(site);
  }
}

// Searching the contexts for 0 at each find would take many times as long as the site does without them.
static void many_unstratified_finds(size_t size) {
  Site *site = new_site(size, "a stack, with unstratified finds");
  number_from(site, 1);
  one_deep_stack(site);
  date_structure(site, 1, 100);
  double bare_ms = baseline(site);

  while (site->find_count < size - 1) put_a_coin(site, 0, 1600);
  put_a_coin(site, size, 98);
  report(site, DRAFT);
  assert(site->draft.ok.sequence.conflicts.size == 0);

  enforce(site, SEQUENCE, 8 * bare_ms);
  assert(site->result.ok.deposits.size == size && site->result.ok.conflicts.size == 0);
  assert(site->result.ok.deposits.data[0].not_before.value.source.find == (int64_t)size - 1);
  free_site(site);
}

static void pits_over_one_floor(size_t size) {
  Site *site = new_site(size, "pits over one floor, in %zu contexts", size);
  number_from(site, 1);
  for (size_t i = 1; i < 5; i++) above(site, i, i + 1);
  for (size_t i = 7; i <= size / 2; i++) above(site, 6, i);
  for (size_t fill = size / 2 + 1; fill < size; fill += 2) {
    above(site, 5, fill);
    above(site, fill, fill + 1);
    note(site, fill + 1, harris_Relation_cuts, 6);
  }

  double sound_ms = baseline(site);
  for (size_t fill = size / 2 + 1; fill < size; fill += 2) above(site, fill + 1, fill);
  enforce_quick_in_any_order(site, size / 4, sound_ms);
  assert(count_suspects(site) == size / 2 && site->draft.ok.set_aside.size == size / 2);
  assert(site->draft.ok.sequence.links.size == size - 2);
  free_site(site);
}

static void pits_between_two_wide_spreads(bool has_wild_note) {
  size_t size = 40000;
  Site *site = new_site(size, "pits between two wide spreads%s", has_wild_note ? ", and a wild note" : "");
  number_from(site, 1);
  for (size_t i = 4; i <= 8000; i++) {
    note(site, i, harris_Relation_below, 1);
    above(site, i, 2);
  }
  for (size_t i = 8001; i <= 16000; i++) above(site, 3, i);
  for (size_t i = 8001; has_wild_note && i < 16000; i++) above(site, i, 16000);
  for (size_t fill = 16001; fill < size; fill += 3) {
    above(site, 2, fill);
    above(site, fill, fill + 1);
    above(site, fill + 1, fill + 2);
    note(site, fill + 2, harris_Relation_cuts, 3);
  }

  double sound_ms = baseline(site);
  for (size_t fill = 16001; fill < size; fill += 3) above(site, fill + 2, fill);
  if (has_wild_note) {
    // Everything now leads to everything else, though the pits' loops still don't touch.
    above(site, 16000, 1);
    enforce_quick_in_any_order(site, 8000, sound_ms);
  } else {
    enforce_quick_in_any_order(site, 8000, sound_ms);
    assert(count_suspects(site) == 24000 && site->draft.ok.set_aside.size == 24000);
  }
  free_site(site);
}

// Each site has pits of random shapes, with each base noted over its top. They hang from phases of any
// size and shape, and cut into others, either all at one floor or anywhere.
static void separate_mistakes_among_phases(size_t size) {
  for (size_t variant = 0; variant < 12; variant++) {
    Site *site = new_site(size, "pits among phases, %zu", variant);
    site->random_state = variant;
    size_t first = 2 + random_below(site, size / 3), floor = size - 2 - random_below(site, size / 3);
    size_t pit = 2 + variant * variant / 4, scatter = variant % 3 == 2;
    size_t cut = variant % 2 ? pit - 1 : random_below(site, pit);
    random_phases(site, 0, first - 1);
    random_phases(site, floor, size - 1);
    for (size_t top = first; top + pit <= floor; top += pit) {
      above(site, first - 1 - scatter * random_below(site, first), top);
      if (variant % 2) {
        for (size_t i = top + 1; i < top + pit; i++) above(site, i - 1, i);
      } else {
        random_phases(site, top, top + pit - 1);
      }
      above(site, top + cut, floor + scatter * random_below(site, size - floor));
    }

    double sound_ms = baseline(site);
    for (size_t top = first; top + pit <= floor; top += pit) above(site, top + pit - 1, top);
    enforce_quick_in_any_order(site, (floor - first) / pit, sound_ms);
    free_site(site);
  }
}

// Some or all of the notes are repeated upside down. Each is a mistake of its own, though their loops
// lead to each other, and many meet at the topsoil, a floor or the base.
static void notes_that_were_read_backward(size_t size) {
  for (size_t one_in = 1; one_in <= 32; one_in *= 2) {
    Site *site = new_site(size, "phases, with 1 note in %zu read backward", one_in);
    site->random_state = one_in;
    random_phases(site, 1, size - 2);
    for (size_t i = 1; i < size - 1; i++) {
      if (random_below(site, 2)) above(site, 0, i);
      if (random_below(site, 2)) above(site, i, size - 1);
    }

    double sound_ms = baseline(site);
    size_t written = site->note_count;
    for (size_t i = 0; i < written; i++) {
      if (random_below(site, one_in) == 0) above(site, site->notes[i].object, site->notes[i].subject);
    }
    enforce_quick_in_any_order(site, site->note_count - written, sound_ms);
    free_site(site);
  }
}

int main(int argc, char **argv) {
  size_t size = argc > 1 ? strtoul(argv[1], NULL, 10) : 10000;
  assert(size >= 1000 && size % WIDTH == 0);

  // These only report their times.
  sites_with_a_sequence(size);
  circular_sites(size);

  // These enforce a limit.
  one_wrong_note_around_a_street(size);
  mistakes_around_wide_layers(size);
  one_wrong_note_in_each_pit(size);
  many_separate_mistakes(size);
  drafts_with_twenty_slips(size);
  many_unstratified_finds(size);
  separate_mistakes_among_phases(size);
  notes_that_were_read_backward(size);
  pits_over_one_floor(size);
  pits_over_one_floor(100000);
  pits_between_two_wide_spreads(false);
  pits_between_two_wide_spreads(true);
}
