pub table Screen | title: Str {
  timetable      | "Timetable"
  stages         | "Stages"
  batch          | "Print"
}

pub var current = Screen.timetable

pub fn show(screen: Screen) { @current = screen }
