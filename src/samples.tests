// What the tests share.
import ./calendar
import ./clocks { Parties }
import ./places { Place }

pub fn place(name: Str) -> Frozen<Place> {
  places.built_in().find(name) else panic("no place {name}")
}

pub fn tel_aviv_to_denver() -> Parties {
  Parties { writer: place("Tel Aviv"), reader: place("Denver") }
}

// Reads a time such as "2027-01-12 16:00" as minutes since 1970.
pub fn minutes(text: Str) -> Int {
  day = calendar.parse_day(text[..10]) else panic("no day")
  (some(hour), some(minute)) = (text[11..13].to_int(), text[14..].to_int()) else panic("no time")
  day * 1440 + hour * 60 + minute
}

// Returns the one place of a table for 2027, which has these lines.
pub fn supplied(lines: Str) -> Frozen<Place> {
  places.parse("covers 2027-01-01 2027-12-31\nplace Isle\n{lines}").places[0]
}
