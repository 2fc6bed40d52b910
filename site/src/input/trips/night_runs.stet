// Refuses a start that may not be in the night or the morning that was meant.
import ../../rules/clock { DayStart }
import ./start_words { ClockTime }

// From here on, a time is more likely a slip than a night run.
const too_late_to_write = 30 * 60
const longest_step_back = 12 * 60

// `times` has one line's times in their order, with a series as its two ends.
pub fn check(times: [ClockTime], day_start: DayStart) {
  for at, time in times {
    ClockTime { figure, as_written, in_day } = time
    if as_written >= too_late_to_write {
      fail figure.mistake(
        "“{figure.text}” is too late for a start. Write it as the clock shows it, or as 24:00 to 29:59 for a night run."
      )
    }

    if at > 0 and times[at - 1].in_day - in_day > longest_step_back {
      advice = if in_day + clock.minutes_a_day < too_late_to_write {
        "Write {in_day / 60 + 24}:{(in_day % 60).zero_pad(2)} for the night, or give it a separate line for the morning."
      } else {
        "Give it a separate line, or begin the service day later if it's a night run."
      }

      fail figure.mistake(
        "“{figure.text}” is over 12 hours earlier than “{times[at - 1].figure.text}”, in a day that begins at {day_start}:00. {advice}"
      )
    }
  }
}
