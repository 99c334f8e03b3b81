// Small sets of positions, as ascending lists.

pub fn union(left: [Size], right: [Size]) -> List<Size> {
  var both = copy left
  both.extend(right)
  both.sort()
  both.dedup()
  both
}

pub fn intersection(left: [Size], right: [Size]) -> List<Size> {
  left.filter(position => contains(right, position))
}

pub fn contains(positions: [Size], position: Size) -> Bool {
  positions.get(positions.partition_point(each => each < position)) == position
}
