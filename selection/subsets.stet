// Relates a sum over some of the results to the sum over them all.

// No position is repeated, and each is below `count`.
pub spec fn is_subset(members: [Size], count: Int) -> Bool {
  every index, at in members {
    at < count and every earlier in 0..index { members[earlier] != at }
  }
}

pub proof fn same_sum(whole: [Int], members: [Size], part: [Int]) {
  require is_subset(members, whole.size), part.size == members.size
  require every index, at in members { part[index] == whole[at] }
  require every at in 0..whole.size { whole[at] == 0 or members.has(Size(at)) }
  decreases members.size
  claim part.sum() == whole.sum()

  if members.size > 0 {
    last = members.size - 1
    same_sum(whole.with_item_at(members[last], 0), members[..last], part[..last])
  }
}

pub proof fn same_count(whole: [Bool], members: [Size], part: [Bool]) {
  require is_subset(members, whole.size), part.size == members.size
  require every index, at in members { part[index] == whole[at] }
  require every at in 0..whole.size { not whole[at] or members.has(Size(at)) }
  claim part.count(is_in => is_in) == whole.count(is_in => is_in)

  same_sum(whole.map(is_in => if is_in { 1 } else { 0 }), members, part.map(is_in => if is_in {
    1
  } else {
    0
  }))
}

pub proof fn no_greater_sum(whole: [Int], members: [Size], part: [Int]) {
  require is_subset(members, whole.size), part.size == members.size
  require every index, at in members { part[index] <= whole[at] }
  require every amount in whole { amount >= 0 }
  decreases members.size
  claim part.sum() <= whole.sum()

  if members.size > 0 {
    last = members.size - 1
    no_greater_sum(whole.with_item_at(members[last], 0), members[..last], part[..last])
  }
}
