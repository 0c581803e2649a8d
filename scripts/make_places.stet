// Prints the built-in table, src/places.txt, from the toolchain's copy of IANA's time zone
// database.
import time
import tzdata
import zone

const first_year = 2025
const last_year = 2035

const usual = "Mon Tue Wed Thu Fri"
const from_sunday = "Sun Mon Tue Wed Thu"

// Each has its name, its zone in the database, its working week and its other names.
const places: List<(Str, Str, Str, Str)> = [
  ("Adelaide", "Australia/Adelaide", usual, ""),
  ("Amsterdam", "Europe/Amsterdam", usual, "Netherlands"),
  ("Athens", "Europe/Athens", usual, "Greece"),
  ("Auckland", "Pacific/Auckland", usual, "New Zealand, Wellington"),
  ("Berlin", "Europe/Berlin", usual, "Germany, Frankfurt, Munich, Central European"),
  ("Cairo", "Africa/Cairo", from_sunday, "Egypt"),
  ("Chicago", "America/Chicago", usual, "Central, CT, Dallas, Houston"),
  ("Delhi", "Asia/Kolkata", usual, "India, New Delhi, Mumbai, Bengaluru, Bangalore"),
  ("Denver", "America/Denver", usual, "Mountain, MT, Colorado"),
  ("Dubai", "Asia/Dubai", usual, "Abu Dhabi, Gulf, GST"),
  ("Dublin", "Europe/Dublin", usual, "Ireland, Irish"),
  ("Honolulu", "Pacific/Honolulu", usual, "Hawaii"),
  ("Johannesburg", "Africa/Johannesburg", usual, "South Africa, Cape Town"),
  ("Lagos", "Africa/Lagos", usual, "Nigeria"),
  ("London", "Europe/London", usual, "UK, British"),
  ("Los Angeles", "America/Los_Angeles", usual, "Pacific, PT, LA, San Francisco, Seattle"),
  ("Madrid", "Europe/Madrid", usual, "Barcelona"),
  ("Mexico City", "America/Mexico_City", usual, ""),
  ("New York", "America/New_York", usual, "Eastern, ET, NYC, Boston"),
  ("Paris", "Europe/Paris", usual, "France"),
  ("Phoenix", "America/Phoenix", usual, "Arizona"),
  ("Riyadh", "Asia/Riyadh", from_sunday, "Saudi Arabia"),
  ("Santiago", "America/Santiago", usual, "Chile"),
  ("São Paulo", "America/Sao_Paulo", usual, "Sao Paulo, BRT"),
  ("Seoul", "Asia/Seoul", usual, "Korea"),
  ("Shanghai", "Asia/Shanghai", usual, "China, Beijing"),
  ("Singapore", "Asia/Singapore", usual, "SGT"),
  ("St. John's", "America/St_Johns", usual, "Newfoundland"),
  ("Sydney", "Australia/Sydney", usual, "Melbourne"),
  ("Tehran", "Asia/Tehran", "Sat Sun Mon Tue Wed", "Iran"),
  ("Tel Aviv", "Asia/Jerusalem", from_sunday, "Israel, Jerusalem"),
  ("Tokyo", "Asia/Tokyo", usual, "Japan"),
  ("Toronto", "America/Toronto", usual, "Montreal"),
]

// Where a zone has no abbreviation, the database gives its offset in place of one.
fn offset_text(clock: zone.Zone, at: Moment) -> Text {
  offset = clock.format("%:z", at)
  abbreviation = clock.offset_at(at).name
  if abbreviation[0].is_letter() { "{offset} {abbreviation}" } else { offset }
}

fn new_year(year: Int) -> Moment {
  (time.Date.of(year, 1, 1) else panic("the year is out of range")).start_of_day()
}

fn main() {
  Console.print("# Made by scripts/make_places.stet, from IANA's database {tzdata.version}.")
  Console.print("covers {first_year}-01-01 {last_year}-12-31")
  for (name, zone_name, workdays, other_names) in places {
    clock = tzdata.load(zone_name) else panic("the database has no {zone_name}")
    Console.print("\nplace {name}  # {zone_name}")
    if not other_names.is_empty() { Console.print("also {other_names}") }
    Console.print("works {workdays}")

    var at = new_year(first_year)
    Console.print("offset {offset_text(clock, at)}")
    while clock.next_change(at) is some(next) and next < new_year(last_year + 1) {
      at = next
      Console.print("change {zone.format("%Y-%m-%dT%H:%MZ", at)} {offset_text(clock, at)}")
    }
  }
}
