// How far a call has got, as it answers for one group after another.

part of ranking

// Each of these members has been given an answer, and nobody else's has changed.
spec fn fills_in<Answer: Exact>(members: [Int], before: [Answer?], after: [Answer?]) -> Bool {
  after.size == before.size and every index in 0..after.size {
    if members.has(index) {
      after[index] is not none
    } else {
      identical(after[index], before[index])
    }
  }
}

// The group isn't one that has to be refused.
spec fn are_acceptable<Entry: Exact>(
  entries: [Entry],
  members: [Int],
  compare: fn(Entry, Entry) -> Comparison,
) -> Bool {
  not are_spoiled(entries, members, compare)
    and if counts_as_small(members.size) { have_one_order(entries, members, compare) }
}

// Just the rankable entries outside these groups have answers, and their groups are acceptable.
spec fn answers_all_but<Answer: Exact, Entry: Exact, Group: Key>(
  rest: SpecMap<Group, List<Int>>,
  answers: [Answer?],
  entries: [Entry],
  compare: fn(Entry, Entry) -> Comparison,
  group: fn(Entry) -> Group,
) -> Bool {
  answers.size == entries.size and every index, entry in entries {
    if compare(entry, entry) == :incomparable or rest.has(group(entry)) {
      answers[index] is none
    } else {
      answers[index] is not none
        and are_acceptable(entries, members_of(entries, group(entry), compare, group), compare)
    }
  }
}

// Each group has an unpaid amount exactly if it isn't one of the rest.
spec fn has_each_group_but<Group: Key>(
  rest: SpecMap<Group, List<Int>>,
  unpaid: [Unpaid<Group>],
  groups: Map<Group, List<Int>>,
) -> Bool {
  (every left in unpaid { not rest.has(left.key) }) and every key, _ in groups {
    rest.has(key) or any left in unpaid { left.key == key }
  }
}

// Paying the group with this key leaves the others' accounts as they were.
proof fn other_accounts_are_kept<Entry: Exact, Group: Key>(
  before: [Int?],
  after: [Int?],
  unpaid: [Unpaid<Group>],
  key: Group,
  entries: [Entry],
  compare: fn(Entry, Entry) -> Comparison,
  prize_list: fn(Group) -> List<Int>,
  group: fn(Entry) -> Group,
) {
  require accounts_balance(before, unpaid, entries, compare, prize_list, group)
  require fills_in(members_of(entries, key, compare, group), before, after)
  require every left in unpaid { left.key != key }

  claim accounts_balance(after, unpaid, entries, compare, prize_list, group)

  members_are_listed(entries, key, compare, group)
  prove every left in unpaid {
    members = members_of(entries, left.key, compare, group)
    accounts_for(prize_list(left.key).sum(), after, members, left.amount)
  } by {
    total = prize_list(left.key).sum()
    other_account_is_kept(before, after, entries, left.key, total, left.amount, compare, group)
  }
}

// Paying one group leaves another's account as it was.
proof fn other_account_is_kept<Entry: Exact, Group: Key>(
  before: [Int?],
  after: [Int?],
  entries: [Entry],
  key: Group,
  total: Int,
  unpaid: Int,
  compare: fn(Entry, Entry) -> Comparison,
  group: fn(Entry) -> Group,
) {
  spec members = members_of(entries, key, compare, group)

  require accounts_for(total, before, members, unpaid)
  require every index in 0..entries.size {
    if is_member(entries, index, key, compare, group) {
      paid_to(after, index) == paid_to(before, index)
    }
  }

  claim accounts_for(total, after, members, unpaid)
}
