// People, labels and passages are known by their positions in a study's setup.

pub fn sorted_distinct(positions: [Size]) -> List<Size> {
  claim every position: Size { result.has(position) == positions.has(position) }
  claim every at in 1..result.size { result[at - 1] < result[at] }

  var found = List<Size>()
  for position in positions {
    invariant every later in 0..found.size {
      every earlier in 0..later { found[earlier] != found[later] }
    }

    if not found.has(position) { found.push(position) }
  }

  found.sorted()
}
