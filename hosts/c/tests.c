// Tests what only a caller in C can see: the layout of results, freeing them, and calls that stop.
#undef NDEBUG
#include <assert.h>
#include <pthread.h>

#include "harris.h"

#define COUNT(array) (sizeof(array) / sizeof *(array))

static const int64_t contexts[] = {INT64_MIN, 0, INT64_MAX, 7};
static const harris_Note notes[] = {
  {.subject = 0, .relation = harris_Relation_cuts, .object = INT64_MIN},
  {.subject = 7, .relation = harris_Relation_below, .object = INT64_MAX},
  {.subject = 7, .relation = harris_Relation_same_as, .object = 0},
};
static const harris_Records site = {
  .contexts = {contexts, COUNT(contexts)},
  .notes = {notes, COUNT(notes)},
};

static void a_sequence_can_be_read_and_freed(void) {
  harris_SequenceOrProblem result = harris_build_sequence(&site);
  assert(result.kind == harris_SequenceOrProblem_ok);
  assert(result.ok.deposits.size == 3 && result.ok.links.size == 2);

  const harris_Deposit *middle = &result.ok.deposits.data[1];
  assert(middle->level == 1 && middle->contexts.size == 2 && middle->contexts.data[1] == 7);

  const harris_Link *top = &result.ok.links.data[0];
  assert(top->upper == 0 && top->lower == 1 && top->note == 1);

  assert(result.ok.deposit_of.size == 4);
  assert(result.ok.deposit_of.data[0].key == INT64_MAX && result.ok.deposit_of.data[0].value == 0);
  harris_drop_Sequence(&result.ok);
}

static void dates_and_conflicts_can_be_read_and_freed(void) {
  harris_Find finds[] = {{.context = 7, .earliest = 900, .is_intrusive = true}, {.context = 0, .earliest = 330}};
  harris_Structure floor = {.context = INT64_MAX, .latest = {.is_some = true, .value = -27}};
  harris_Records records = site;
  records.finds = (harris_FindSlice){finds, COUNT(finds)};
  records.structures = (harris_StructureSlice){&floor, 1};

  harris_SequenceOrProblem result = harris_build_sequence(&records);
  assert(result.kind == harris_SequenceOrProblem_ok && result.ok.conflicts.size == 1);

  const harris_Deposit *bottom = &result.ok.deposits.data[2];
  assert(!bottom->not_before.is_some && bottom->not_after.is_some && bottom->not_after.value.year == -27);
  assert(bottom->not_after.value.source.kind == harris_Source_structure);

  const harris_Conflict *conflict = &result.ok.conflicts.data[0];
  assert(conflict->too_late.size == 1 && conflict->too_late.data[0].limit.source.find == 1);
  assert(conflict->notes.size == 2 && conflict->notes.data[0] == 1 && conflict->notes.data[1] == 2);
  harris_drop_Sequence(&result.ok);
}

static void loops_can_be_read_and_freed(void) {
  harris_Note circular[] = {notes[1], notes[2], {.subject = 0, .relation = harris_Relation_cuts, .object = INT64_MAX}};
  harris_Records records = site;
  records.notes = (harris_NoteSlice){circular, COUNT(circular)};

  harris_SequenceOrProblem result = harris_build_sequence(&records);
  assert(result.kind == harris_SequenceOrProblem_failed && result.failed.kind == harris_Problem_circular);
  assert(result.failed.circular.size == 1);

  const harris_Loop *loop = &result.failed.circular.data[0];
  assert(loop->notes.size == 3 && loop->notes.data[2] == 2 && loop->contexts.data[0] == INT64_MAX);
  harris_drop_Problem(&result.failed);
}

static void a_draft_can_be_read_and_freed(void) {
  harris_Note circular[] = {{.subject = 0, .relation = harris_Relation_below, .object = 0}, notes[0],
                            {.subject = 0, .relation = harris_Relation_cuts, .object = 0}};
  harris_Records records = site;
  records.notes = (harris_NoteSlice){circular, COUNT(circular)};

  harris_DraftOrBadRecord result = harris_build_draft(&records);
  assert(result.kind == harris_DraftOrBadRecord_ok && result.ok.loops.size == 1);
  assert(result.ok.set_aside.size == 2 && result.ok.set_aside.data[1] == 2);
  assert(result.ok.sequence.links.size == 1 && result.ok.sequence.links.data[0].note == 1);

  const harris_DraftLoop *loop = &result.ok.loops.data[0];
  assert(loop->contexts.size == 1 && loop->statements.size == 1);
  assert(loop->statements.data[0].is_suspect && loop->statements.data[0].notes.size == 2);
  harris_drop_Draft(&result.ok);

  circular[2].object = 9;
  result = harris_build_draft(&records);
  assert(result.kind == harris_DraftOrBadRecord_failed);
  assert(result.failed.kind == harris_BadRecord_unknown_context_in_note && result.failed.unknown_context_in_note == 2);
}

static void empty_records_may_have_null_pointers(void) {
  harris_SequenceOrProblem result = harris_build_sequence(&(harris_Records){0});
  assert(result.kind == harris_SequenceOrProblem_ok && result.ok.deposits.size == 0);
  harris_drop_Sequence(&result.ok);

  harris_DraftOrBadRecord draft = harris_build_draft(&(harris_Records){0});
  assert(draft.kind == harris_DraftOrBadRecord_ok && draft.ok.sequence.deposits.size == 0);
  harris_drop_Draft(&draft.ok);
}

static void a_relation_that_does_not_exist_stops_the_call(void) {
  harris_Records records = site;
  records.notes = (harris_NoteSlice){&(harris_Note){.subject = 0, .relation = 99, .object = 7}, 1};

  harris_Heap heap = {0};
  harris_SequenceOrProblem result;
  assert(harris_try_build_sequence(&heap, &records, &result) != harris_RETURNED);
  harris_free_heap(&heap);
}

static void running_out_of_memory_stops_the_call(void) {
  harris_Heap heap = {.limit = 64};
  harris_SequenceOrProblem result;
  assert(harris_try_build_sequence(&heap, &site, &result) != harris_RETURNED);
  harris_free_heap(&heap);
}

static void *call_repeatedly(void *unused) {
  for (int i = 0; i < 500; i++) {
    a_sequence_can_be_read_and_freed();
    a_draft_can_be_read_and_freed();
  }
  return unused;
}

static void threads_can_share_records(void) {
  pthread_t threads[4];
  for (size_t i = 0; i < COUNT(threads); i++) assert(!pthread_create(&threads[i], NULL, call_repeatedly, NULL));
  for (size_t i = 0; i < COUNT(threads); i++) assert(!pthread_join(threads[i], NULL));
}

int main(void) {
  a_sequence_can_be_read_and_freed();
  dates_and_conflicts_can_be_read_and_freed();
  loops_can_be_read_and_freed();
  a_draft_can_be_read_and_freed();
  empty_records_may_have_null_pointers();
  a_relation_that_does_not_exist_stops_the_call();
  running_out_of_memory_stops_the_call();
  threads_can_share_records();
}
