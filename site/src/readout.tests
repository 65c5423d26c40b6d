test "a deep drift is listed from ice at the bottom to powder on top" {
  var pack = Snowpack()
  for storm in 1..=9 {
    if storm > 1 { pack.begin_storm() }
    if storm == 3 or storm == 6 { continue }  // A storm that leaves nothing still ages the rest.
    for _ in 0..storm { pack.add(7) }
  }

  expect layers_at(pack, 7).map(layer => "{layer.storm}: {layer.flakes} {layer.grade.name}")
    == ["1: 1 ice", "2: 2 ice", "4: 4 ice", "5: 5 slab", "7: 7 slab", "8: 8 crust", "9: 9 powder"]
  expect layers_at(pack, 8).is_empty()
}
