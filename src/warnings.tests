import ./helpers { as_written }

test "a lift is warned of if it stops over twelve hours after anyone starts" {
  early = "patroller Ben: A, starts 04:29"
  late = "patroller Cy: A, starts 16:10"
  mountain = as_written("""
    run Face: A -> B, 5 min
    lift Chair: B -> A, 8 min, stops 16:30
    lift Tow: B -> A, 1 min, stops 16:29
    lift Gondola: B -> A, 1 min, stops 17:00
    patroller Ana: A, starts 16:00
    {each("{early}\n{late}", "{late}\n{early}")}
    """)
  advice =
    "over 12 hours after Ben starts at 04:29. Write 4 pm as 16:00, and ten past midnight as 24:10."
  expect about_lifts(mountain)
    == ["Chair stops at 16:30, {advice}", "Gondola stops at 17:00, {advice}"]
}
