// Tests `build_sequence` against the slow model, on sites that are drawn at random.
import /harris { build_sequence }
import /src/records { Relation }
import ./agreement { expect_agreement }
import ./digs { Few, UpTo40, dig_of_few, random_dig }
import ./trials { one_wrong_note }

test "small sites agree with the model" {
  var answers = Map<Text, Int>()
  for seed in 0..1500 {
    answers.increment(expect_agreement(random_dig(u64(seed), 1 + seed % 11, seed % 4).records()))
  }

  expect ["sound", "conflicts", "loops"].all(kind => answers[kind] > 100)
}

test "sites of more than one batch agree with the model" {
  for seed in 0..12 {
    expect_agreement(random_dig(u64(seed), 100 + seed * 5, seed % 3).records())
  }
}

test "sites of every size up to two batches agree with the model" {
  count = each(12..=130)
  deposit_size = each(1, 2, 6)
  expect_agreement(random_dig(u64(count), count, 0, deposit_size).records())
}

test "sites with many mistakes agree with the model" {
  set_time_limit(120s)
  var answers = Map<Text, Int>()
  for seed in 0..300 {
    dig = random_dig(u64(seed), 6 + seed % 71, 4 + seed % 97, 1 + seed % 4)
    answers.increment(expect_agreement(dig.records()))
  }

  expect answers["many loops"] > 150
}

test "sites with bad records agree with the model" {
  var answers = Map<Text, Int>()
  for seed in 0..1500 {
    var dig = random_dig(u64(seed), 1 + seed % 13, seed % 2)
    dig.add_bad_records(u64(seed), 1 + seed % 5)
    answers.increment(expect_agreement(dig.records()))
  }

  kinds = [
    "repeated_context",
    "unknown_context_in_note",
    "unknown_context_in_find",
    "unknown_context_in_structure",
    "structure_ends_before_it_begins",
    "sound",
  ]
  expect kinds.all(kind => answers[kind] > 50)
}

// The seeds above never change. With these, `stet test --for 5m` goes on finding new sites.
test "a site from any seed agrees with the model" (seed: u64, size: UpTo40, mistakes: UpTo40) {
  for deposit_size in [1, 4] {
    expect_agreement(random_dig(seed, size + 1, 0, deposit_size).records())
    expect_agreement(random_dig(seed, size + 1, mistakes, deposit_size).records())
  }
}

test "any notes at all agree with the model" (written: List<(Few, Relation, Few)>) {
  expect_agreement(dig_of_few(written).records())
}

test "one wrong note of any kind is reported once, in the shortest loop that there is" {
  set_time_limit(120s)
  deposit_size = each(1, 3)
  relation = each(Relation.all)
  var circular = 0
  for seed in 0..600 {
    trial = one_wrong_note(u64(seed), deposit_size, relation) else continue
    expect build_sequence(trial.dig.records()) fails :circular([only])
      and only.notes.has(trial.wrong)
      and only.notes.size == trial.shortest
    circular += 1
  }

  expect circular > 50
}
