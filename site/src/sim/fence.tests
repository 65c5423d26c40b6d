import ../rules/flake { meters_deep }

// Walks down from the top, a slat at a time. Heights are in millimeters above the bare ground.
fn upper_edges(foot: Int, height: Int, gap: Int) -> List<Int> {
  var edges = List<Int>(), edge = foot + height
  while edge > foot {
    edges.push(edge)
    edge -= 240 + gap
  }

  edges
}

// The snow goes up by one flake at a time, so it's exactly level with each edge in turn.
test "every fence counts the slats that are above the snow, on any footing and at any depth" {
  set_time_limit(2m)
  (height, gap) = (100 + 50 * each(0..7), 12 * each(0..6))
  for footing in [0, 1, 77, 231, 462, 799, 800] {
    fence = Fence {
      x: 20,
      foot: meters_deep(footing),
      height: F32(height) / 100,
      gap: F32(gap) / 100,
    }

    edges = upper_edges(footing * 5, height * 10, gap * 10)
    expect fence.slats() == edges.size
    for flakes in 0..1700 {
      expect fence.slats_above(meters_deep(flakes)) == edges.count(edge => edge > flakes * 5)
    }
  }
}
