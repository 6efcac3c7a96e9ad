import ./helpers { as_written }

test "a catchment goes up marked runs, even round a loop, and no other way" {
  mountain = as_written("""
    run Upper: A -> B, 1 min
    run Closed: A -> C, 1 min
    run Middle: B -> C, 1 min
    run Out: C -> D, 1 min
    run Back: D -> C, 1 min
    run Lower: D -> E, 1 min
    lift Tow: F -> D, 1 min, stops 16:30
    closed run Closed
    cleared run Closed
    cleared run Middle
    cleared run Out
    cleared run Back
    cleared run Lower
    """)
  (junction, expected) = each((0, "A"), (1, "B"), (2, "BCD"), (3, "BCD"), (4, "BCDE"))
  names = mountain.catchment(JunctionId(junction)).map(id => mountain.junctions[id])
  expect names.sorted().join("") == expected
}
