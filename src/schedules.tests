test "hours run forward, from 00:00 at the earliest to 24:00 at the latest" {
  expect parse_hours(each("07:30-15:00", "07:30 - 15:00")) == Hours { start: 450, end: 900 }
  expect parse_hours("00:00-24:00") == Hours { start: 0, end: 1440 }
  expect parse_hours(each("18:00-09:00", "09:00-09:00", "24:00-24:00", "09:00-00:00")) is none
  expect parse_hours(each("", "09:00", "9:00-17:00", "09:00-24:01", "09:60-17:00")) is none
  expect parse_hours(each("09:00-12:00, 13:00-17:00", "09:00-17:00 UTC", "-09:00-17:00")) is none
}

test "days off are dates and runs, with commas between them" {
  expect parse_days_off("2027-01-18,2027-01-11 to 2027-01-12 , 2027-01-12 TO 2027-01-12") == [
    DaysOff { first: 20_836, last: 20_836 },
    DaysOff { first: 20_829, last: 20_830 },
    DaysOff { first: 20_830, last: 20_830 },
  ]
  expect parse_days_off(each("2027-02-30", "2027-03-02 to 2027-03-01", "18 January")) is none
  expect parse_days_off(each("", "2027-01-18,", "2027-01-18 to", "2027-01-18 2027-01-19")) is none
  expect parse_days_off("2027-01-18 or 2027-01-20") is none
}
