import ../samples { event_of }

fn tram(start: Sample, end: Sample) -> Event { event_of(:tram, start, end) }

test "an event that starts before the last has ended is refused" {
  var timetable = Timetable()
  expect timetable.add(tram(10, 20))
  expect not timetable.add(tram(19, 30))
  expect not timetable.add(tram(0, 5))
  expect timetable.add(tram(20, 30))
  expect timetable.events == [tram(10, 20), tram(20, 30)]
}

expect clock_time(0) == "00:00"
expect clock_time(5450) == "09:05"
expect clock_time(14_399) == "23:59"
