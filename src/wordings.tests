// Clocks, days and times that tests of several kinds of sentence draw from.

pub const clock_names: List<Str> = [
  "Mountain",
  "Denver time",
  "MT",
  "EST",
  "IST",
  "UTC+5:30",
  "your time",
  "my time",
  "New York time",
  "Central European Time",
  "Mountain Standard Time",
]

pub const days: List<Str> = [
  "Monday", "tomorrow", "next Sunday", "3/4", "Tuesday 13 January", "14 March", "26 March",
  "31 October 2027", "7 November 2027",
]

pub const times: List<Str> = [
  "at 10 am", "at 4", "at 1:30 am", "at 2:30 am", "at midnight", "from 8 am to 10 am",
  "before 16:00",
]
