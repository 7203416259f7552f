// A site's records, and the ways to time a call on them, for large.c.
#include <assert.h>
#include <stdarg.h>
#include <stdio.h>
#include <stdlib.h>
#include <time.h>

#include "harris.h"

enum { NOTES_PER_CONTEXT = 8 };

typedef struct {
  char name[64];
  const char *order;  // How the records have been rearranged, if they have.
  uint64_t random_state;  // Sites of one kind set this, so that each is drawn differently.

  size_t size, note_count, find_count, structure_count;
  int64_t *contexts;
  harris_Note *notes;
  harris_Find *finds;
  harris_Structure *structures;

  // The heap has just the last call's answer, which is one of these.
  harris_Heap heap;
  harris_SequenceOrProblem result;
  harris_DraftOrBadRecord draft;
} Site;

static void number_from(Site *site, size_t first) {
  for (size_t i = 0; i < site->size; i++) site->contexts[i] = first + i;
}

// Makes a site that has only its contexts, which are numbered from 0. It's named as by printf.
static Site *new_site(size_t size, const char *format, ...) {
  Site *site = malloc(sizeof *site);
  assert(site);
  *site = (Site){
    .order = "",
    .random_state = 1,
    .size = size,
    .contexts = malloc(size * sizeof *site->contexts),
    .notes = malloc(size * NOTES_PER_CONTEXT * sizeof *site->notes),
    .finds = malloc(size * sizeof *site->finds),
    .structures = malloc(size * sizeof *site->structures),
  };
  assert(site->contexts && site->notes && site->finds && site->structures);
  number_from(site, 0);

  va_list arguments;
  va_start(arguments, format);
  vsnprintf(site->name, sizeof site->name, format, arguments);
  va_end(arguments);
  return site;
}

static void free_site(Site *site) {
  harris_free_heap(&site->heap);
  free(site->contexts);
  free(site->notes);
  free(site->finds);
  free(site->structures);
  free(site);
}

static size_t random_below(Site *site, size_t limit) {
  site->random_state = site->random_state * 6364136223846793005u + 1442695040888963407u;
  return (site->random_state >> 33) % limit;
}

static void note(Site *site, size_t subject, harris_Relation relation, size_t object) {
  assert(site->note_count < site->size * NOTES_PER_CONTEXT);
  site->notes[site->note_count++] = (harris_Note){.subject = subject, .relation = relation, .object = object};
}

static void above(Site *site, size_t upper, size_t lower) { note(site, upper, harris_Relation_above, lower); }

static void date_structure(Site *site, size_t context, int64_t latest) {
  harris_Structure structure = {.context = context, .latest = {.is_some = true, .value = latest}};
  site->structures[site->structure_count++] = structure;
}

static void put_a_coin(Site *site, size_t context, int64_t earliest) {
  site->finds[site->find_count++] = (harris_Find){.context = context, .earliest = earliest};
}

static void swap_notes(Site *site, size_t i, size_t j) {
  harris_Note moved = site->notes[i];
  site->notes[i] = site->notes[j];
  site->notes[j] = moved;
}

static void swap_contexts(Site *site, size_t i, size_t j) {
  int64_t moved = site->contexts[i];
  site->contexts[i] = site->contexts[j];
  site->contexts[j] = moved;
}

static void shuffle_notes(Site *site) {
  for (size_t i = 1; i < site->note_count; i++) swap_notes(site, i, random_below(site, i + 1));
}

// A call, and the kind of answer that it has to give.
typedef enum { SEQUENCE, LOOPS, DRAFT } Call;

// Replaces the last answer, and returns the milliseconds of processor time that the call took.
static double time_call(Site *site, Call call) {
  harris_free_heap(&site->heap);
  site->heap = (harris_Heap){0};
  harris_Records records = {
    .contexts = {site->contexts, site->size},
    .notes = {site->notes, site->note_count},
    .finds = {site->finds, site->find_count},
    .structures = {site->structures, site->structure_count},
  };

  clock_t start = clock();
  harris_TryStatus status = call == DRAFT ? harris_try_build_draft(&site->heap, &records, &site->draft)
                                          : harris_try_build_sequence(&site->heap, &records, &site->result);
  double ms = 1000.0 * (clock() - start) / CLOCKS_PER_SEC;

  assert(status == harris_RETURNED);
  switch (call) {
    case SEQUENCE:
      assert(site->result.kind == harris_SequenceOrProblem_ok);
      break;
    case LOOPS:
      assert(site->result.kind == harris_SequenceOrProblem_failed);
      assert(site->result.failed.kind == harris_Problem_circular);
      break;
    case DRAFT:
      assert(site->draft.kind == harris_DraftOrBadRecord_ok);
      assert(site->draft.ok.sequence.deposit_of.size == site->size);
      break;
  }
  return ms;
}

// The best of three calls, so that a busy machine doesn't fail a test.
static double best_time(Site *site, Call call) {
  double best = time_call(site, call);
  for (int i = 0; i < 2; i++) {
    double ms = time_call(site, call);
    if (ms < best) best = ms;
  }
  return best;
}

static void print_time(Site *site, Call call, double ms, const char *limit) {
  static const char *const words[] = {[SEQUENCE] = "sequence", [LOOPS] = "loops", [DRAFT] = "draft"};
  printf("%-46s %-8s %-8s %8zu notes %6.0f ms  %s\n",
         site->name, words[call], site->order, site->note_count, ms, limit);
  fflush(stdout);
}

static void report(Site *site, Call call) { print_time(site, call, time_call(site, call), "no limit"); }

// Times the site as it stands, to set the limits for when it has been made harder.
static double baseline(Site *site) {
  double ms = best_time(site, SEQUENCE);
  print_time(site, SEQUENCE, ms, "no limit, and sets the next");
  return ms;
}

static void enforce(Site *site, Call call, double limit_ms) {
  char limit[32];
  snprintf(limit, sizeof limit, "must be under %.0f ms", limit_ms);
  double ms = best_time(site, call);
  print_time(site, call, ms, limit);
  assert(ms < limit_ms);
}
