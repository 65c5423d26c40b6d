test "snow hardens with each storm that passes over it, and is still hard once it's uncovered" {
  var pack = Snowpack(), grades = List<Grade?>()
  expect pack.top_grade(7) is none
  pack.add(7)
  for _ in 0..6 {
    grades.push(pack.top_grade(7))
    pack.begin_storm()
  }

  expect grades == [:powder, :crust, :slab, :slab, :slab, :ice]
  pack.add(7)
  expect pack.top_grade(7) == :powder
  pack.remove_top(7)
  expect pack.top_grade(7) == :ice
}
