// Places, days and headers for any test to use.
import ./calendar { Day }
import ./clocks { Parties }
import ./meanings { Envelope }
import ./places { Place }

// Unless a test says otherwise, its letter is from Tel Aviv to Denver, and is dated this day.
pub const thursday: Day = 20_825
pub const thursday_text = "2027-01-07"

// Returns a header's three lines, with no blank one after them.
pub fn header_lines(from: Str = "Tel Aviv", to: Str = "Denver", date: Str = thursday_text) -> Text {
  "From: {from}\nTo: {to}\nDate: {date}\n"
}

pub const header = header_lines() + "\n"

pub fn envelope() -> Envelope { Envelope { parties: tel_aviv_to_denver(), today: thursday } }

pub fn place(name: Str) -> Frozen<Place> {
  places.built_in().find(name) else panic("no place {name}")
}

pub fn tel_aviv_to_denver() -> Parties {
  Parties { writer: place("Tel Aviv"), reader: place("Denver") }
}

// Reads a time such as "2027-01-12 16:00" as minutes since 1970.
pub fn minutes(text: Str) -> Int {
  day = calendar.parse_day(text[..10]) else panic("no day")
  (some(hour), some(minute)) = (text[11..13].to_int(), text[14..].to_int()) else panic("no time")
  day * 1440 + hour * 60 + minute
}

// Returns the one place of a table for 2027, which has these lines.
pub fn supplied(lines: Str) -> Frozen<Place> {
  places.parse("covers 2027-01-01 2027-12-31\nplace Isle\n{lines}").places[0]
}

// Writes minutes since midnight as a header does: "09:30".
pub fn clock_text(minute: Int) -> Text { "{(minute / 60).zero_pad(2)}:{(minute % 60).zero_pad(2)}" }

// Places in the table, each with its zone's name in the time zone library.
pub const zones: List<(Str, Str)> = [
  ("Tel Aviv", "Asia/Jerusalem"),
  ("Cairo", "Africa/Cairo"),
  ("Denver", "America/Denver"),
  ("London", "Europe/London"),
  ("Adelaide", "Australia/Adelaide"),
  ("St. John's", "America/St_Johns"),
  ("Santiago", "America/Santiago"),
]
