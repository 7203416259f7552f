// What the archaeologists recorded, as the records program passes it in.

// The site's own number for one floor, pit or layer. Any numbers will do, in any order.
pub type Context = Int

// Years are only ever compared, so any calendar that counts upward will do, such as -44 for 44 BC.
pub type Year = Int

// What a note says of its subject. Lying above and cutting both make the subject the later one.
pub type Relation = above | below | cuts | cut_by | same_as

// One line of a context sheet, read as "subject relation object".
pub data Note { subject: Context, relation: Relation, object: Context }

// The context that a note puts higher in the sequence, and the one that it puts lower.
pub data Order { upper: Context, lower: Context }

// Returns none for a note that only says two contexts are the same.
pub fn Note.order(self) -> Order? {
  match @relation {
    :above | :cuts => Order { upper: @subject, lower: @object }
    :below | :cut_by => Order { upper: @object, lower: @subject }
    :same_as => none
  }
}

// The number that the finds register gives a find from no deposit, such as one off the spoil heap.
pub const unstratified: Context = 0

// An object that was found on the site.
pub data Find {
  // Where it was found, or 0 if it's unstratified, in which case it's ignored. On a site that lists
  // 0 among its contexts, 0 means that context.
  context: Context,
  // The first year in which it could have been made. Every year is a real one, 0 included, so leave
  // an undated find out, or mark it as intrusive.
  earliest: Year,
  // Whether it got in after the deposit was formed, as down a burrow. If so, it's ignored.
  is_intrusive: Bool,
}

// Whether it comes from no deposit. A site that lists 0 has a deposit of that number, and passing
// over the finds in it would lose their dates and hide their conflicts.
pub spec fn Find.is_unstratified(self, records: Records) -> Bool {
  @context == 0 and not records.contexts.has(0)
}

// A context whose own making is dated, as by an inscription or a document.
pub data Structure {
  context: Context,
  // The first year in which it could have been built, if that's known.
  earliest: Year?,
  // The last year in which it could have been built, if that's known.
  latest: Year?,
}

// All of a site's records. Results name a note, a find or a structure by its position here.
pub data Records {
  // Each context, once.
  contexts: [Context],
  notes: [Note],
  finds: [Find],
  structures: [Structure],
}

// The same site, with other notes.
pub fn Records.with_notes(self, notes: [Note]) -> Records {
  claim result.notes == notes and result.contexts == @contexts
  claim result.finds == @finds and result.structures == @structures

  Records { ..self, notes }
}

// A record that can't be used. Each case holds that record's position.
pub type BadRecord =
  | repeated_context(Size)
  | unknown_context_in_note(Size)
  | unknown_context_in_find(Size)
  | unknown_context_in_structure(Size)
  | structure_ends_before_it_begins(Size)

// Whether there's a record at that position, and it has that fault.
pub spec fn BadRecord.is_in(self, records: Records) -> Bool {
  listed = records.contexts
  match self {
    :repeated_context(at) => at < listed.size and listed[..at].has(listed[at])
    :unknown_context_in_note(at) => records.notes.get(at) is some(note)
      and not (listed.has(note.subject) and listed.has(note.object))
    :unknown_context_in_find(at) => records.finds.get(at) is some(find)
      and not find.is_intrusive
      and not find.is_unstratified(records)
      and not listed.has(find.context)
    :unknown_context_in_structure(at) =>
      records.structures.get(at) is some(structure) and not listed.has(structure.context)
    :structure_ends_before_it_begins(at) => records.structures.get(at) is some(structure)
      and structure.earliest is some(first)
      and structure.latest is some(last)
      and last < first
  }
}

// Whether each context is listed once, and the other records name only those and make sense. An
// intrusive or unstratified find needn't name one.
pub spec fn Records.are_usable(self) -> Bool {
  are_distinct(@contexts)
    and (every note in @notes { @contexts.has(note.subject) and @contexts.has(note.object) })
    and (every find in @finds {
      find.is_intrusive or find.is_unstratified(self) or @contexts.has(find.context)
    })
    and (every structure in @structures { @contexts.has(structure.context) })
    and (every structure in @structures {
      if structure.earliest is some(first) and structure.latest is some(last) { first <= last }
    })
}

pub spec fn are_distinct(contexts: [Context]) -> Bool {
  every j in 0..contexts.size {
    every i in 0..j { contexts[i] != contexts[j] }
  }
}

// The most nodes, and the most edges, that the graph library holds.
pub const max_count = 1 << 30

// A "same as" counts twice, since it can be followed either way.
pub fn Records.are_few_enough(self) -> Bool {
  // Every promise is only for records that pass this, so it mustn't become stricter unnoticed.
  claim if @contexts.size <= 1_000_000_000 and @notes.size <= 500_000_000 { result }

  @contexts.size <= max_count
    and @notes.size + @notes.count(note => note.relation == :same_as) <= max_count
}

// Fails with the first record that can't be used. A context that isn't listed is most likely
// mistyped, and taking it as a new one would silently lose the order that was meant.
pub fn Records.validate(self) fails BadRecord {
  claim succeeds == @are_usable()
  claim if fails BadRecord(bad) { bad.is_in(self) }

  var listed = Set<Context>()
  for at, context in @contexts {
    if listed.has(context) { fail :repeated_context(at) }
    listed.add(context)
  }

  for at, note in @notes {
    if not listed.has(note.subject) or not listed.has(note.object) {
      fail :unknown_context_in_note(at)
    }
  }

  // A find in 0 is never bad, so there's no need to ask whether 0 is listed. If it is, the find is
  // in a known context, and if it isn't, the find is unstratified.
  for at, find in @finds {
    if find.is_intrusive or find.context == unstratified { continue }
    if not listed.has(find.context) { fail :unknown_context_in_find(at) }
  }

  for at, structure in @structures {
    if not listed.has(structure.context) { fail :unknown_context_in_structure(at) }
    if structure.has_backward_dates() { fail :structure_ends_before_it_begins(at) }
  }
}

fn Structure.has_backward_dates(self) -> Bool {
  @earliest is some(earliest) and @latest is some(latest) and latest < earliest
}
