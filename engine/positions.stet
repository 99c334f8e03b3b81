// Small sets of positions, as ascending lists.
import graph { UnionFind }

pub fn union(left: [Size], right: [Size]) -> List<Size> {
  claim every position: Size {
    result.has(position) == (left.has(position) or right.has(position))
  }

  var both = copy left
  both.extend(right)
  both.sort()
  both.dedup()
  both
}

pub fn intersection(left: [Size], right: [Size]) -> List<Size> {
  claim every position in result { left.has(position) and right.has(position) }

  left.filter(position => contains(right, position))
}

pub fn contains(positions: [Size], position: Size) -> Bool {
  positions.get(positions.partition_point(each => each < position)) == position
}

// Groups the sets that share a member, directly or through other sets. Each group lists its sets by
// where they are in `sets`.
pub fn linked_groups(sets: [List<Size>]) -> List<List<Size>> {
  var links = UnionFind.new(), first_set_of = Map<Size, Size>()
  for at, members in sets {
    for member in members { _ = links.union(at, first_set_of.get_or_insert(member, at)) }
  }

  var groups = Map<Size, List<Size>>()
  for at in 0..sets.size { groups.get_or_insert(links.find(at), []).push(at) }
  groups.values()
}
