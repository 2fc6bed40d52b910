// Stage 4 collapses a run of hours that repeat into one row.
import ./clock { Hour, Minute, hours_a_service_day }

// An entry with no letter goes the usual way. Its marks are the clerk's own.
pub data Entry { minute: Minute, letter: Text?, marks: List<Text> = [] }

// The entries come in each hour from the first to the last.
pub data Row { first_hour: Hour, last_hour: Hour, entries: List<Entry> }

pub fn Row.covers(self, hour: Int) -> Bool { @first_hour <= hour <= @last_hour }

pub fn Row.is_after_midnight(self) -> Bool { @first_hour >= 24 }

// The rows are in order, no hour is in two of them, and none reaches across midnight.
pub spec fn are_in_order(rows: [Row]) -> Bool {
  every at, row in rows {
    row.first_hour <= row.last_hour
      and (row.first_hour < 24) == (row.last_hour < 24)
      and every earlier in 0..at { rows[earlier].last_hour < row.first_hour }
  }
}

// `hours` has the entries of each hour of the service day. An hour with none gets no row.
pub fn collapse(hours: [List<Entry>]) -> List<Row> {
  require hours.size == hours_a_service_day
  claim are_in_order(result)
  claim every row in result {
    every hour in 0..hours.size {
      if row.covers(hour) { row.entries == hours[hour] }
    }
  }

  claim every hour in 0..hours.size {
    hours[hour].is_empty() or any row in result { row.covers(hour) }
  }

  // Hours that could share a row always do.
  claim every i in 1..result.size {
    if result[i].first_hour == result[i - 1].last_hour + 1 and result[i].first_hour != 24 {
      result[i].entries != result[i - 1].entries
    }
  }

  var rows = List<Row>()
  for hour, entries in hours {
    if entries.is_empty() { continue }
    if rows.size > 0 and continues(rows[rows.size - 1], hour, entries) {
      rows[rows.size - 1].last_hour = hour
    } else {
      rows.push(Row { first_hour: hour, last_hour: hour, entries })
    }
  }

  rows
}

// A poster draws a line at midnight, so a new row starts there.
fn continues(row: Row, hour: Int, entries: [Entry]) -> Bool {
  hour == row.last_hour + 1 and hour != 24 and row.entries == entries
}
