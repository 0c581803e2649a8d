// The words after a time that may say whose clock it's on.
import ./editing { shown }

test "an offset is read whole, and the end of a stretch isn't one" {
  (written, plainly) = each(
    ("Tuesday 14:00 UTC-16:00 UTC", "Tuesday 14:00 UTC"),
    ("Tuesday at 4 pm GMT + 2", "Tuesday at 4 pm UTC+2"),
    ("2027-01-12T16:00-07", "Tuesday at 4 pm UTC-7"),
    ("2027-01-12 16:00:00-07:00", "Tuesday at 4 pm UTC-7"),
    ("Call Tuesday at 4 pm +1303 555 0100", "Tuesday at 4 pm"),
  )
  expect shown(written) == shown(plainly)
}

test "an offset that can't be read is flagged" {
  expect shown("Tuesday at 4 pm UTC+5.5") == ["UTC+5.5 isn't in the table."]
}
