// The terms that the claims about prizes are written in. They know nothing of running totals.

part of ranking

// The amount for this place, counting from 1, is at fault.
pub spec fn is_bad_at(list: [Int], place: Int) -> Bool {
  1 <= place <= list.size
    and (list[place - 1] < 0
      or (place > 1 and list[place - 1] > list[place - 2])
      or list[..place].sum() > 1_000_000_000_000_000_000)
}

pub spec fn is_good_list(list: [Int]) -> Bool {
  every at in 0..list.size { not is_bad_at(list, at + 1) }
}

pub spec fn is_first_bad_at(list: [Int], place: Int) -> Bool {
  is_bad_at(list, place) and every at in 0..place - 1 { not is_bad_at(list, at + 1) }
}

// What the entry at this index is paid.
pub spec fn paid_to(amounts: [Int?], index: Int) -> Int {
  if 0 <= index < amounts.size and amounts[index] is some(amount) { amount } else { 0 }
}

// What these members are paid and what's unpaid add up to the total, and none of it is negative.
pub spec fn accounts_for(total: Int, amounts: [Int?], members: [Int], unpaid: Int) -> Bool {
  members.sum(index => paid_to(amounts, index)) + unpaid == total
    and unpaid >= 0
    and every index in members { paid_to(amounts, index) >= 0 }
}

// What one of a tie of `size` gets from its pool, if `earlier` of the tie were passed before it.
pub spec fn share_of(pool: Int, size: Int, earlier: Int, odd_units: OddUnitRule) -> Int {
  opaque
  if size < 1 { return 0 }
  if odd_units == :spread and earlier < pool % size { pool / size + 1 } else { pool / size }
}
