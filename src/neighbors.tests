fn nearest_positions(distances: [Int], count: Count) -> List<Int> {
  candidates = List.filled_by(distances.size, position => {
    Neighbor { position, distance: Distance.units(distances[position]), shared: 1 }
  })

  nearest(candidates, count).map(neighbor => neighbor.position)
}

expect nearest_positions([30, 10, 40, 20], 2) == [1, 3]
expect nearest_positions([30, 10], 5) == [1, 0]
expect nearest_positions([], 1) == []

test "neighbors that tie for the last place are all kept" {
  expect nearest_positions([20, 10, 20, 30, 20], 2) == [1, 0, 2, 4]
  expect nearest_positions([10, 10, 20], 2) == [0, 1]
}
