import ./fixtures { departure }

test "identical days share a group, even if they aren't neighbors" {
  busy: List<Departure> = [departure("6:00", "B"), departure("7:00", "B")]
  quiet: List<Departure> = [departure("6:00", "B")]
  expect combine([busy, quiet, [], quiet]) == [
    DayGroup { days: [:school_day], departures: busy },
    DayGroup { days: [:school_holiday, :sunday], departures: quiet },
    DayGroup { days: [:saturday], departures: [] },
  ]
}

test "the same minutes to different places aren't identical" {
  whole: List<Departure> = [departure("6:00", "B C")]
  short: List<Departure> = [departure("6:00", "B")]
  expect combine([whole, whole, whole, short]).map(group => group.days.size) == [3, 1]
}
