import tzdata
import zone
import ./app { App }
import ./calendar { date_of, short_date, time_of_day }
import ./editing { meanings_in, open_with }
import ./samples { clock_text, thursday, zones }

fn offer_in(app: App, choice: Size = 0) -> Offer {
  :read(envelope, [mention]) = app.reading.value else panic("not one phrase")
  find(mention.meanings()[choice], envelope)
}

// Returns the slots by their start on the writer's clock, with a day only where it changes.
fn listed(app: App, choice: Size = 0) -> Text {
  offer = offer_in(app, choice)
  var words = List<Text>()
  for index, start in offer.starts {
    is_new_day = index == 0 or offer.starts[index - 1].writer.day != start.writer.day
    day = if is_new_day {
      short_date(start.writer.day).replace("2027", "").trim() + " "
    } else {
      ""
    }

    words.push(day + time_of_day(start.writer.minute))
  }

  (if offer.is_nearest { "nearest: " } else { "" }) + words.join(", ")
}

fn slots_for(body: Str) -> Text { listed(open_with([], body)) }

const around_tuesday =
  "nearest: Mon 11 Jan 5:00 pm, 5:30 pm, Tue 12 Jan 5:00 pm, 5:30 pm, Wed 13 Jan 5:00 pm"

test "a single time gets the five nearest, from the letter's date on" {
  expect slots_for("Tuesday at {each("11 am", "5 pm")}") == around_tuesday
  expect slots_for("tomorrow at 5 pm")
    == "nearest: Thu 7 Jan 5:00 pm, 5:30 pm, Mon 11 Jan 5:00 pm, 5:30 pm, Tue 12 Jan 5:00 pm"
  expect listed(open_with([], "Tuesday at 9"), 1)
    == "nearest: Mon 11 Jan 5:30 pm, Tue 12 Jan 5:00 pm, 5:30 pm, Wed 13 Jan 5:00 pm, 5:30 pm"
}

test slots_for {
  "16 March"                  => "Tue 16 Mar 4:00 pm, 4:30 pm, 5:00 pm, 5:30 pm"
  "30 March"                  => "Tue 30 Mar 5:00 pm, 5:30 pm"
  "March 11-15"               => "Thu 11 Mar 5:00 pm, 5:30 pm, Mon 15 Mar 4:00 pm, 4:30 pm, 5:00 pm, 5:30 pm"
  "Tuesday morning your time" => "Tue 12 Jan 5:00 pm, 5:30 pm"
}

test "a day's slots start in its part, and a stretch's are wholly inside it" {
  expect listed(open_with([], "Tuesday afternoon", "London", "Paris"))
    == "Tue 12 Jan noon, 12:30 pm, 1:00 pm, 1:30 pm, 2:00 pm, 2:30 pm, 3:00 pm, 3:30 pm, 4:00 pm, 4:30 pm"
  expect listed(open_with([], "Tuesday from 4:15 pm to 6 pm", "London", "Paris"))
    == "Tue 12 Jan 4:30 pm"
}

test "a day with no slot in its part gets those that are nearest to that part's start" {
  expect slots_for("Tuesday morning")
    == "nearest: Mon 11 Jan 5:00 pm, 5:30 pm, Tue 12 Jan 5:00 pm, 5:30 pm, Wed 13 Jan 5:00 pm"
  expect listed(open_with([], "Can we talk Tuesday evening?", "Denver", "Tel Aviv"))
    == "nearest: Mon 11 Jan 8:30 am, Tue 12 Jan 8:00 am, 8:30 am, Wed 13 Jan 8:00 am, 8:30 am"
}

test "a part starts by its own day's clock" {
  expect slots_for("Tuesday evening {each("your time", "UTC-7")}")
    == "nearest: Mon 11 Jan 5:30 pm, Tue 12 Jan 5:00 pm, 5:30 pm, Wed 13 Jan 5:00 pm, 5:30 pm"
}

test "each part's start is exact, even on the day of a clock change" {
  (part, hour) = each(("morning", 0), ("afternoon", 12), ("evening", 15), ("night", 16))
  day = each("12 January", "26 March", "31 October 2027")
  [whole] = meanings_in("{day} {part}") else panic("not one meaning")
  [start] = meanings_in("{day} at {time_of_day(hour * 60)}") else panic("not one meaning")
  parties = samples.tel_aviv_to_denver()
  expect window_of(whole, parties).target == window_of(start, parties).start
}

test "the header's hours and days off decide the slots" {
  lines: List<Str> = [
    "My hours: 09:00-19:00",
    "Your hours: 07:30-15:00",
    "My days off: 2027-04-22",
    "Your days off: 2027-01-18, 2027-12-24 to 2027-12-31",
  ]
  expect listed(open_with(lines, "Monday 18 January at 5 pm"))
    == "nearest: Tue 19 Jan 4:30 pm, 5:00 pm, 5:30 pm, 6:00 pm, 6:30 pm"
  expect listed(open_with([], "Tuesday at 5 pm", to: "Los Angeles")) == "nearest: "
  expect listed(open_with(["Your hours: 07:00-15:00"], "Tuesday at 5 pm", to: "Los Angeles"))
    == around_tuesday
}

test "a slot that's just 14 days away is listed, and one that's farther isn't" {
  expect listed(open_with(["My days off: 2027-01-01 to 2027-01-25"], "Tuesday at 5 pm"))
    == "nearest: Tue 26 Jan 5:00 pm"
  expect listed(open_with(["My days off: 2027-01-13 to 2027-03-01"], "26 January at 5:30 pm"))
    == "nearest: Tue 12 Jan 5:30 pm"
}

test "slots go up to the end of the table, and no further" {
  lines: List<Str> = ["Your hours: 09:00-10:00"]
  expect listed(open_with(lines, "30 December 2035", "Tel Aviv", "Cairo"))
    == "Sun 30 Dec 2035 9:00 am, 9:30 am"
  expect listed(open_with(lines, "2 January 2036", "Tel Aviv", "Cairo"))
    .ends_with("Thu 27 Dec 2035 9:00 am, 9:30 am, Sun 30 Dec 2035 9:00 am, 9:30 am")
  expect slots_for(each("1 June 2040", "1 June 1990", "1 June 2026")) == "nearest: "
}

test "a move and a length of time have no slots" {
  expect offer_in(open_with([], "Move it Tuesday from 4 pm to 2 pm."), 1) fails :move
  expect offer_in(open_with([], "for two weeks from Monday"), 1) fails :length
}

// The rest of this file is a slow model of README.md's rules. It has its own working weeks, and its
// offsets are a separate library's.

// Hours are in quarters of an hour, and days off are counted from the day that's asked about.
data Person { place: u8, opens: u8, closes: u8, off: (i8, u8) }

fn Person.name(self) -> Str { zones[@place % zones.size].0 }

fn Person.hours(self) -> (Int, Int) { (Int(@opens % 48) * 15, 1440 - Int(@closes % 48) * 15) }

fn Person.days_off(self, day: Int) -> (Int, Int) {
  first = day + Int(@off.0 % 16)
  (first, first + @off.1 % 20)
}

fn Person.lines(self, whose: Str, day: Int) -> List<Text> {
  ((opens, closes), (first, last)) = (@hours(), @days_off(day))
  [
    "{whose} hours: {clock_text(opens)}-{clock_text(closes)}",
    "{whose} days off: {date_of(first)} to {date_of(last)}",
  ]
}

fn zone_of(place: u8) -> zone.Zone {
  tzdata.load(zones[place % zones.size].1) else panic("no zone")
}

// Returns the day and the minute that the clock shows.
fn shown_in(own: zone.Zone, instant: Int) -> (Int, Int) {
  local = own.to_local(Moment.from_seconds(instant * 60))
  (local.date.day_number(), local.time.hour * 60 + local.time.minute)
}

fn Person.can_meet(self, own: zone.Zone, start: Int, asked: Int) -> Bool {
  ((opens, closes), (first, last)) = (@hours(), @days_off(asked))
  weekend = if @name() is "Tel Aviv" | "Cairo" { [5, 6] } else { [6, 7] }
  for instant in start..start + 30 {
    (day, minute) = shown_in(own, instant)
    is_free = weekend.has(date_of(day).weekday()) or first <= day <= last
    if is_free or not opens <= minute < closes { return false }
  }

  true
}

type Kind = day(Part?) | range(u8) | time(u8) | stretch(u8, u8)

table starts_in(part: Part?, hour: Int) -> Bool {
  none             | _              => true
  some(:morning)   | 0..13          => true
  some(:afternoon) | 12..19         => true
  some(:evening)   | 15..24         => true
  some(:night)     | 0..6 or 16..24 => true
  _                | _              => false
}

table first_hour(part: Part) -> Int {
  :morning   => 0
  :afternoon => 12
  :evening   => 15
  :night     => 16
}

fn start_of(own: zone.Zone, day: Int, hour: Int = 0) -> Int {
  var instant = (day - 1) * 1440
  while shown_in(own, instant) < (day, hour * 60) { instant += 15 }
  instant
}

test "the slots are those that trying every quarter of an hour finds" (
  me: Person,
  you: Person,
  clock: u8?,
  kind: Kind,
  near: (u8, u8, i8),
) {
  (mine, yours, own) = (zone_of(me.place), zone_of(you.place), zone_of(clock else me.place))

  // The day is near the letter's date, or near a change of one of the three clocks.
  from = date_of(thursday + Int(near.1) * 3).start_of_day()
  change = [mine, yours, own][near.0 % 3].next_change(from) else panic("no change")
  day = (if near.0 % 4 == 0 { thursday } else { change.seconds() / 86_400 }) + Int(near.2 % 4)
  date = date_of(day)
  month = "{calendar.months[date.month - 1]} {date.year}"
  more = if kind is :range(days) { min(days % 9 + 1, max(28 - date.day, 0)) } else { 0 }
  words = match kind {
    :day(some(part)) => "{date} {part.wording}"
    :range(_) if more > 0 => "{date.day}-{date.day + more} {month}"
    :day(none) | :range(_) => "{date}"
    :time(at) => "{date} at {time_of_day(Int(at % 96) * 15)}"
    :stretch(at, length) => {
      start = Int(at % 96) * 15
      "{date} from {time_of_day(start)} to {time_of_day(start + Int(length % 95 + 1) * 15)}"
    }
  }

  named = clock.map(place => " {zones[place % zones.size].0} time") else ""
  lines = me.lines("My", day) + you.lines("Your", day)
  app = open_with(lines.map(line => line[..]), words + named, me.name(), you.name())
  for choice, meaning in app.mentions()[0].meanings() {
    (start, end) = match meaning.when {
      :at(at) => (at.instant, at.instant)
      :stretch(first, last) => (first.instant, last.instant)
      else => (start_of(own, day), start_of(own, day + more + 1))
    }

    part = if kind is :day(given) { given } else { none }
    target = part.map(given => start_of(own, day, first_hour(given))) else start
    var all = List<Int>()
    for at in target - 14 * 1440..=target + 14 * 1440 by 15 {
      (my_day, my_minute) = shown_in(mine, at)
      if my_minute % 30 != 0 or my_day < thursday { continue }
      if me.can_meet(mine, at, day) and you.can_meet(yours, at, day) { all.push(at) }
    }

    within = all.filter(at => start <= at <= end - 30 and starts_in(part, shown_in(own, at).1 / 60))
    closest = all.sorted_by(at => ((at - target).abs(), at)).first_items(5).sorted()
    offer = offer_in(app, choice)
    expect offer.is_nearest == within.is_empty()
    expect offer.starts.map(at => at.instant) == if within.is_empty() { closest } else { within }
  }
}
