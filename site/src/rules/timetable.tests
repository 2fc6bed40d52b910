// This leg takes 2 minutes, or 5 from 7:00 until 9:00.
fn busy_leg() -> Leg {
  Leg {
    bands: [
      Band { from: 300, minutes: 2 },
      Band { from: 420, minutes: 5 },
      Band { from: 540, minutes: 2 },
    ],
  }
}

test "a band begins at its own minute, and the first and last reach to the ends of the day" {
  expect [0, 419, 420, 539, 540, 1500].map(time => busy_leg().minutes_at(time))
    == [2, 2, 5, 5, 2, 2]
}

test "a trip slows down when it runs into the peak" {
  expect times_along([busy_leg(), busy_leg()], 418) == some([418, 420, 425])
}

test "a trip runs on past midnight, but not past a second one" {
  expect times_along([busy_leg()], 1439) == some([1439, 1441])
  expect times_along([busy_leg()], 2877) == some([2877, 2879])
  expect times_along([busy_leg()], 2878) is none
}
