fn shifted(period: Size, report: Size, shift: Money) -> Disturbance {
  Disturbance { id: FilingId { period, report }, shift, combined_with: [] }
}

test "no two impacts have the same stamp" {
  impacts: List<List<Disturbance>> = [
    [],
    [shifted(1, 11, 5)],
    [shifted(11, 1, 5)],
    [shifted(1, 1, 5)],
    [shifted(1, 1, 5.01)],
    [shifted(1, 1, 15)],
    [shifted(1, 1, 5), shifted(2, 1, 5)],
    [shifted(1, 1, 5), shifted(2, 1, 6)],
  ]

  expect Set.of(impacts.map(found => stamp(found))).size == impacts.size
}
