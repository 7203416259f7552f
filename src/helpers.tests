// Short ways to write records in a test, and to check the answer.
import /harris { Deposit, Sequence, build_draft, build_sequence }
import ./records { BadRecord, Context, Find, Note, Records, Structure, Year }

pub fn site(
  contexts: [Context],
  notes: [Note] = [],
  finds: [Find] = [],
  structures: [Structure] = [],
) -> Records {
  Records { contexts, notes, finds, structures }
}

pub fn above(subject: Context, object: Context) -> Note {
  Note { subject, relation: :above, object }
}

pub fn same(subject: Context, object: Context) -> Note {
  Note { subject, relation: :same_as, object }
}

pub fn coin(context: Context, earliest: Year) -> Find {
  Find { context, earliest, is_intrusive: false }
}

pub fn intrusive_coin(context: Context, earliest: Year) -> Find {
  Find { context, earliest, is_intrusive: true }
}

pub fn wall(context: Context, earliest: Year?, latest: Year?) -> Structure {
  Structure { context, earliest, latest }
}

pub fn deposit_with(sequence: Sequence, context: Context) -> read Deposit {
  sequence.deposits[sequence.deposit_of[context]]
}

// Both calls have to name this record.
pub fn expect_refusal(records: Records, bad: BadRecord) {
  expect build_sequence(records) fails :bad_record(named) and named == bad
  expect build_draft(records) fails named and named == bad
}
