// Groups the positions in a list by their keys.
import ./drawing { has_no_repeats }

pub spec fn is_rising(positions: [Size]) -> Bool {
  every i in 0..positions.size {
    every j in 0..i { positions[j] < positions[i] }
  }
}

// Whether these are all of the positions that have some one key, in order.
pub spec fn is_group<K: Exact + Equal>(group: [Size], keys: [K?]) -> Bool {
  group.size > 0
    and is_rising(group)
    and group[0] < keys.size
    and keys[group[0]] is not none
    and every i: Size {
      group.has(i) == (i < keys.size and keys[i] == keys[group[0]])
    }
}

// The groups are in the order of their first members. A position that has no key is in none.
pub fn by_key<K: Key + Copy + Owned>(keys: [K?]) -> List<List<Size>> {
  claim every group in result { is_group(group, keys) }
  claim every i, key in keys {
    key is none or any group in result { group.has(i) }
  }

  claim every i, group in result {
    every j in 0..i { keys[result[j][0]] != keys[group[0]] }
  }

  var groups = Map<K, List<Size>>()
  for at, key in keys {
    invariant every i in 0..at {
      if keys[i] is some(seen) { groups.has(seen) }
    }

    invariant every seen, group in groups {
      group.size > 0
        and is_rising(group)
        and every i: Size { group.has(i) == (i < at and keys[i] == seen) }
    }

    groups.get_or_insert(key else continue, []).push(at)
  }

  groups.values()
}

// The members of the chosen groups, in order.
pub fn merge(groups: [List<Size>], chosen: [Size]) -> List<Size> {
  claim every k in chosen { k < groups.size }
  claim every i: Size {
    result.has(i) == any k in chosen { groups[k].has(i) }
  }

  claim if is_rising(chosen) and are_separate(groups) { is_rising(result) }

  var members = List<Size>()
  for at, next in chosen {
    invariant every k in chosen[..at] { k < groups.size }
    invariant every i: Size {
      members.has(i) == any k in chosen[..at] { groups[k].has(i) }
    }

    invariant if is_rising(chosen) and are_separate(groups) { has_no_repeats(members) }

    members.extend(groups[next])
  }

  members.sort()
  members
}

pub spec fn are_separate(groups: [List<Size>]) -> Bool {
  every k, group in groups {
    is_rising(group) and every other in 0..k {
      every i in group { not groups[other].has(i) }
    }
  }
}

expect by_key<Int>([7, none, 8, 7]) == [[0, 3], [2]]
expect merge([[0, 3], [1], [2]], [0, 2]) == [0, 2, 3]
