// Why a group that takes every dish it can is never a part of another.
part of leads

// Any two of these dishes are close, and no other dish is close to them all.
spec fn Leads.is_full_group(self, group: [Int]) -> Bool {
  group.size >= 2
    and @is_in_table_order(group)
    and (every a in group {
      every b in group { a == b or @are_close(a, b) }
    })
    and every dish in 0..@rows.size {
      any member in group { not @are_close(dish, member) }
    }
}

spec fn Leads.are_full_groups(self, groups: [List<Int>]) -> Bool {
  every group in groups { @is_full_group(group) }
}

spec fn are_distinct(groups: [List<Int>]) -> Bool {
  every later in 0..groups.size {
    every earlier in 0..later {
      not is_part_of(groups[earlier], groups[later])
        and not is_part_of(groups[later], groups[earlier])
    }
  }
}

proof fn a_new_pair_makes_a_new_group(
  leads: Leads,
  groups: [List<Int>],
  group: [Int],
  a: Int,
  b: Int,
) {
  require leads.are_full_groups(groups), are_distinct(groups), not share_a_group(groups, a, b)
  require leads.is_full_group(group), group.has(a), group.has(b)
  claim are_distinct(groups + [group])

  prove every other in groups {
    not is_part_of(group, other) and not is_part_of(other, group)
  } by {
    a_full_group_has_no_more(leads, other, group, a)
  }
}

proof fn a_full_group_has_no_more(leads: Leads, part: [Int], whole: [Int], dish: Int) {
  require leads.is_full_group(part), leads.is_full_group(whole), whole.has(dish)
  claim if is_part_of(part, whole) { part.has(dish) }
}
