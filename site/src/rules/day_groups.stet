// Stage 2 combines the day types that have identical departures.
import ./departures { Departure }
import ./lists { distinct }
import ./timetable { Day }

pub data DayGroup { days: List<Day>, departures: List<Departure> }

// `week` has each day type's departures, in the order of `Day.all`.
pub fn combine(week: [List<Departure>]) -> List<DayGroup> {
  require week.size == Day.all.size

  // A group has just the days whose departures are its own, and no day is left out.
  claim every group in result {
    every day: Day { group.days.has(day) == (week[Int(day)] == group.departures) }
  }

  claim every day: Day {
    any group in result { group.days.has(day) }
  }

  claim every group in result { group.days.size > 0 }

  // Days that could share a column always do.
  claim every j in 0..result.size {
    every i in 0..j { result[i].departures != result[j].departures }
  }

  distinct(week).map(departures => {
    DayGroup { days: Day.all.filter(day => week[Int(day)] == departures), departures }
  })
}
