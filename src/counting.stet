// Lemmas on counting and summing over systems.
import ./payroll { SystemId }

// A sum over some systems, in any order, is the sum over all of them if the others add nothing.
pub proof fn sum_over_ids(ids: [SystemId], size: Size, f: fn(SystemId) -> Int) {
  require ids.all_distinct(id => id), every id in ids { id < size }
  decreases ids.size
  claim ids.sum(f) == range_list(0, size).sum(id => if ids.has(id) { f(id) } else { 0 })

  if ids.last() is some(last) {
    rest = ids[..ids.size - 1]
    sum_over_ids(rest, size, f)
    sum_differs_at(
      range_list(0, size),
      last,
      id => if ids.has(id) { f(id) } else { 0 },
      id => if rest.has(id) { f(id) } else { 0 },
    )
  }
}

pub proof fn count_over_ids(ids: [SystemId], size: Size, is_member: fn(SystemId) -> Bool) {
  require ids.all_distinct(id => id), every id in ids { id < size }
  require every id in 0..size { is_member(id) == ids.has(id) }
  claim ids.size == range_list(0, size).count(id => is_member(id))

  sum_over_ids(ids, size, _ => 1)
}

pub proof fn count_splits(
  size: Size,
  whole: fn(SystemId) -> Bool,
  part: fn(SystemId) -> Bool,
  rest: fn(SystemId) -> Bool,
) {
  require every id in 0..size { Int(whole(id)) == Int(part(id)) + Int(rest(id)) }
  decreases size

  spec ids = range_list(0, size)
  claim ids.count(id => whole(id)) == ids.count(id => part(id)) + ids.count(id => rest(id))

  if size > 0 { count_splits(size - 1, whole, part, rest) }
}

pub proof fn has_each_once(systems: Set<SystemId>, id: SystemId) {
  claim systems.keys().count(system => system == id) == if systems.has(id) { 1 } else { 0 }
}
