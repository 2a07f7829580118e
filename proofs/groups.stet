// How far a call has got, as it answers for one group after another.

part of ranking

// Each of these members has been given an answer, and nobody else's has changed.
spec fn fills_in<Answer: Exact>(members: [Int], before: [Answer?], after: [Answer?]) -> Bool {
  after.size == before.size and every index in 0..after.size {
    if members.has(index) {
      after[index] is not none
    } else {
      identical(after[index], before[index])
    }
  }
}

// The group isn't one that has to be refused.
spec fn are_acceptable<Entry: Exact>(
  entries: [Entry],
  members: [Int],
  compare: fn(Entry, Entry) -> Comparison,
) -> Bool {
  not are_spoiled(entries, members, compare)
    and if counts_as_small(members.size) { have_one_order(entries, members, compare) }
}

// Just the rankable entries outside these groups have answers, and their groups are acceptable.
spec fn answers_all_but<Answer: Exact, Entry: Exact, Group: Key>(
  rest: SpecMap<Group, List<Int>>,
  answers: [Answer?],
  entries: [Entry],
  compare: fn(Entry, Entry) -> Comparison,
  group: fn(Entry) -> Group,
) -> Bool {
  answers.size == entries.size and every index, entry in entries {
    if compare(entry, entry) == :incomparable or rest.has(group(entry)) {
      answers[index] is none
    } else {
      answers[index] is not none
        and are_acceptable(entries, members_of(entries, group(entry), compare, group), compare)
    }
  }
}
