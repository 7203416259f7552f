// A small records program, which passes one trench's records to the library and prints the answer.
#include <inttypes.h>
#include <stdio.h>
#include <string.h>

#include "harris.h"

#define COUNT(array) (sizeof(array) / sizeof *(array))

// The finds register's context number for a find from no deposit. It's never listed as a context.
enum { UNSTRATIFIED = 0 };

static const char *const relation_words[] = {
  [harris_Relation_above] = "lies above",
  [harris_Relation_below] = "lies below",
  [harris_Relation_cuts] = "cuts",
  [harris_Relation_cut_by] = "is cut by",
  [harris_Relation_same_as] = "is the same as",
};

static void print_note(const harris_Records *records, int64_t position) {
  const harris_Note *note = &records->notes.data[position];
  printf("note %" PRId64 ": %" PRId64 " %s %" PRId64 "\n", position, note->subject,
         relation_words[note->relation], note->object);
}

static void print_notes(const harris_Records *records, const harris_IntList *positions) {
  for (size_t i = 0; i < positions->size; i++) {
    printf("  ");
    print_note(records, positions->data[i]);
  }
}

static void print_contexts(const harris_Deposit *deposit) {
  for (size_t i = 0; i < deposit->contexts.size; i++) {
    printf("%s%" PRId64, i ? "=" : "", deposit->contexts.data[i]);
  }
}

static void print_year(int64_t year) {
  if (year < 0) printf("%" PRId64 " BC", -year);
  else printf("AD %" PRId64, year);
}

static void print_limit(const harris_Records *records, const char *words, const harris_Limit *limit) {
  printf("%s ", words);
  print_year(limit->year);
  if (limit->source.kind == harris_Source_find) {
    printf(" (find %" PRId64 " in %" PRId64 ")", limit->source.find,
           records->finds.data[limit->source.find].context);
  } else {
    printf(" (structure %" PRId64 ")", records->structures.data[limit->source.structure].context);
  }
}

static void print_conflict(const harris_Records *records, const harris_Conflict *conflict) {
  const harris_Structure *structure = &records->structures.data[conflict->structure];
  printf("Conflict: structure %" PRId64 " was built by ", structure->context);
  print_year(structure->latest.value);
  for (size_t i = 0; i < conflict->too_late.size; i++) {
    print_limit(records, i ? " and" : ", but it seals", &conflict->too_late.data[i].limit);
  }
  printf("\n");
  print_notes(records, &conflict->notes);
}

static void print_sequence(const harris_Records *records, const harris_Sequence *sequence) {
  // A sequence with conflicts can still be drawn, but this program would have them settled first.
  for (size_t i = 0; i < sequence->conflicts.size; i++) print_conflict(records, &sequence->conflicts.data[i]);
  if (sequence->conflicts.size > 0) return;

  const harris_Deposit *deposits = sequence->deposits.data;
  for (size_t i = 0; i < sequence->deposits.size; i++) {
    printf("Level %" PRId64 ": ", deposits[i].level);
    print_contexts(&deposits[i]);
    if (deposits[i].not_before.is_some) print_limit(records, ", not before", &deposits[i].not_before.value);
    if (deposits[i].not_after.is_some) print_limit(records, ", not after", &deposits[i].not_after.value);
    printf("\n");
  }

  for (size_t i = 0; i < sequence->links.size; i++) {
    const harris_Link *link = &sequence->links.data[i];
    printf("Draw ");
    print_contexts(&deposits[link->upper]);
    printf(" over ");
    print_contexts(&deposits[link->lower]);
    printf(", for ");
    print_note(records, link->note);
  }
}

static void print_unstratified(const harris_Records *records) {
  for (size_t i = 0; i < records->finds.size; i++) {
    if (records->finds.data[i].context != UNSTRATIFIED) continue;
    printf("Find %zu, of ", i);
    print_year(records->finds.data[i].earliest);
    printf(", is unstratified and dates nothing.\n");
  }
}

static void print_bad_record(const harris_BadRecord *bad) {
  switch (bad->kind) {
    case harris_BadRecord_repeated_context:
      printf("The context at position %" PRId64 " is already listed.\n", bad->repeated_context);
      break;
    case harris_BadRecord_unknown_context_in_note:
      printf("Note %" PRId64 " names an unknown context.\n", bad->unknown_context_in_note);
      break;
    case harris_BadRecord_unknown_context_in_find:
      printf("Find %" PRId64 " names an unknown context.\n", bad->unknown_context_in_find);
      break;
    case harris_BadRecord_unknown_context_in_structure:
      printf("Structure %" PRId64 " names an unknown context.\n", bad->unknown_context_in_structure);
      break;
    case harris_BadRecord_structure_ends_before_it_begins:
      printf("Structure %" PRId64 " has its dates backward.\n", bad->structure_ends_before_it_begins);
      break;
  }
}

static void report(const char *title, const harris_Records *records) {
  printf("== %s\n", title);

  // With the `try` form, a lack of memory or a malformed argument doesn't end the process.
  harris_Heap heap = {0};
  harris_SequenceOrProblem result;
  if (harris_try_build_sequence(&heap, records, &result) != harris_RETURNED) {
    printf("The call stopped: %s\n", harris_stopped());
  } else if (result.kind == harris_SequenceOrProblem_ok) {
    print_sequence(records, &result.ok);
  } else if (result.failed.kind == harris_Problem_circular) {
    for (size_t i = 0; i < result.failed.circular.size; i++) {
      printf("These notes form a loop:\n");
      print_notes(records, &result.failed.circular.data[i].notes);
    }
  } else {
    print_bad_record(&result.failed.bad_record);
  }

  harris_free_heap(&heap);  // This frees the whole result.
}

static void print_draft_loop(const harris_Records *records, const harris_DraftLoop *loop) {
  printf("These notes form a loop:\n");
  for (size_t i = 0; i < loop->statements.size; i++) {
    const harris_Statement *statement = &loop->statements.data[i];
    for (size_t j = 0; j < statement->notes.size; j++) {
      printf("  %s", statement->is_suspect ? "suspect " : "");
      print_note(records, statement->notes.data[j]);
    }
  }
}

static void report_draft(const char *title, const harris_Records *records) {
  printf("== %s\n", title);

  harris_Heap heap = {0};
  harris_DraftOrBadRecord result;
  if (harris_try_build_draft(&heap, records, &result) != harris_RETURNED) {
    printf("The call stopped: %s\n", harris_stopped());
  } else if (result.kind == harris_DraftOrBadRecord_ok) {
    const harris_Draft *draft = &result.ok;
    for (size_t i = 0; i < draft->loops.size; i++) print_draft_loop(records, &draft->loops.data[i]);
    if (draft->set_aside.size > 0) {
      printf("This draft sets aside:\n");
      print_notes(records, &draft->set_aside);
      printf("A wrong note may be kept if it closes no loop, or if there are more mistakes than loops.\n");
    }
    print_sequence(records, &draft->sequence);
  } else {
    print_bad_record(&result.failed);
  }

  harris_free_heap(&heap);
}

int main(void) {
  enum { STREET = 1001, PIT_FILL, PIT, FLOOR_EAST, FLOOR_WEST, RUBBLE, HEARTH, CLAY };
  int64_t contexts[] = {STREET, PIT_FILL, PIT, FLOOR_EAST, FLOOR_WEST, RUBBLE, HEARTH, CLAY};
  harris_Note notes[] = {
    {.subject = STREET, .relation = harris_Relation_above, .object = PIT_FILL},
    {.subject = STREET, .relation = harris_Relation_above, .object = FLOOR_WEST},
    {.subject = PIT_FILL, .relation = harris_Relation_above, .object = PIT},
    {.subject = PIT, .relation = harris_Relation_cuts, .object = FLOOR_EAST},
    {.subject = RUBBLE, .relation = harris_Relation_cut_by, .object = PIT},
    {.subject = FLOOR_EAST, .relation = harris_Relation_same_as, .object = FLOOR_WEST},
    {.subject = FLOOR_EAST, .relation = harris_Relation_above, .object = RUBBLE},
    {.subject = HEARTH, .relation = harris_Relation_below, .object = FLOOR_WEST},
    {.subject = RUBBLE, .relation = harris_Relation_above, .object = CLAY},
    {.subject = HEARTH, .relation = harris_Relation_above, .object = CLAY},
  };
  harris_Find finds[] = {
    {.context = RUBBLE, .earliest = 98},  // A coin of Trajan.
    {.context = HEARTH, .earliest = -44},  // A coin of Caesar.
    {.context = UNSTRATIFIED, .earliest = 364},  // A coin of Valens, off the spoil heap.
    {.context = PIT_FILL, .earliest = 330},  // A coin of Constantine.
    {.context = HEARTH, .earliest = 1600, .is_intrusive = true},  // A clay pipe, in a burrow.
  };
  harris_Structure structures[] = {
    {.context = FLOOR_EAST, .earliest = {.is_some = true, .value = 123}, .latest = {.is_some = true, .value = 138}},
  };
  harris_Records records = {
    .contexts = {contexts, COUNT(contexts)},
    .notes = {notes, COUNT(notes)},
    .finds = {finds, COUNT(finds)},
    .structures = {structures, COUNT(structures)},
  };
  report("The trench as it was recorded", &records);
  print_unstratified(&records);

  finds[4].is_intrusive = false;
  report("If nobody had noticed the burrow", &records);

  notes[9].object = PIT;
  report("If note 9 had the wrong number", &records);

  notes[9].object = 1080;
  report("If it had a number that was never given out", &records);

  finds[4].is_intrusive = true;
  notes[9].object = CLAY;
  harris_Note with_slip[COUNT(notes) + 2] = {
    [COUNT(notes)] = {.subject = RUBBLE, .relation = harris_Relation_above, .object = PIT_FILL},
    {.subject = PIT_FILL, .relation = harris_Relation_below, .object = RUBBLE},
  };
  memcpy(with_slip, notes, sizeof notes);
  records.notes = (harris_NoteSlice){with_slip, COUNT(with_slip)};
  report_draft("A draft, if a slip were on both sheets", &records);
}
