test "an id always makes the same gel, and the next number makes another" {
  id = GelId { number: 7, quality: :typical }
  expect Gel(id) == Gel(id)
  expect Gel(id).wells != Gel(GelId { ..id, number: 8 }).wells
}

test "every gel has four ladders, distinct accessions, and two or three duplicates" (id: GelId) {
  gel = Gel(id)
  expect gel.wells.count(well => well.load is :ladder) == 4
  expect Set.of(gel.wells.map(well => well.name())).size == 17
  expect 2 <= gel.true_duplicates().size <= 3
}

test "every fragment stays on the gel, and smaller ones travel farther" (id: GelId) {
  gel = Gel(id)
  for well in gel.wells {
    fragments = gel.fragments_in(well).sorted_by(fragment => -fragment.size)
    depths = fragments.map(fragment => gel.depth_of(fragment.size, F64(well.x)))
    expect depths == depths.sorted()
    expect depths.all(depth => F64(well_depth + 30) < depth < F64(frame.height - 20))
  }
}
