import ./app { App }
import ./editing { after_keys, open, phrases_in, shown, written_out }
import ./key_codes { ctrl_g }
import ./places
import ./samples { header_lines }

test "Ctrl-G leaves file names, references, addresses and links whole" {
  kept = "Invoice INV-2027-01-12 is in report-2027-01-12.pdf and 2027-01-14.csv. "
    + "Write to tuesday@example.com or see https://example.com/tuesday for more. Pay by "
  (body, screen) = after_keys(open("{kept}2027-01-20."), ctrl_g)
  expect body == "{kept}Wednesday 20 January 2027."
  expect screen.contains("Wrote out 1. Left for you: 0.")
}

test phrases_in {
  "Monday/Tuesday"    => ["Monday", "Tuesday"]
  "Monday-Wednesday"  => ["Monday", "Wednesday"]
  "2027-01-12T15:00Z" => ["2027-01-12T15:00Z"]
}

// Each # is a day or a time.
const holders: List<Str> = [
  "#.pdf", "report-#.PDF", "#-a.docx", "notes.#.tar.gz", "#(1).xlsx", "report(#).c", "my_notes-#",
  "#-final_v2", "/tmp/#", "docs/#/notes", "C:\\notes\\#", "#@example.com", "Dana+#@Example.Com",
  "dana@#.org", "#@localhost", "https://example.com/#", "https://localhost:80/a,#;b",
  "www.example.com/?day=#&x=1", "example.com/#/", "http://#", "example.com:8080/#",
]

const surroundings: List<Str> = ["See # now.", "#", "See #.", "(#),", "<#>", "\"#\"?", "Link:#"]

test "nothing is read inside a file name, an address or a link" {
  inner = each(
    "2027-01-12",
    "tuesday",
    "Monday",
    "today",
    "12-Jan-2027",
    "12jan",
    "3.4.2027",
    "5pm",
    "noon",
  )
  for holder in holders {
    for around in surroundings {
      body = around.replace("#", holder.replace("#", inner))
      expect (body, phrases_in(body)) == (body, [])
    }
  }
}

test "nor inside a reference" {
  reference = each("INV-#", "inv-#", "#-B", "A7-#", "INV-#-001", "#-001", "40417-#", "PO\u{2011}#")
    .replace("#", each("2027-01-12", "12-Jan-2027", "3-4-2027"))
  expect phrases_in(
    each(surroundings).replace("#", each(reference[..], "SAT-1234", "REF-TUESDAY", "INV-12JAN"))
  ) == []
}

test "nor does a clock, a year or a tense in one reach its sentence" {
  name =
    each("Denver.pdf", "EST@example.com", "https://example.com/London", "plan-2028.csv", "sent.txt")
  expect shown("See {name} on 12 May at 5 pm.") == shown("12 May at 5 pm")
}

// Reading nothing would pass the tests above.
test "days and times that are only written without spaces are still read" {
  (body, count) = each(
    ("12-Jan-2027", 1),
    ("Tue-2027-01-12", 2),
    ("2027-01-12-2027-01-14", 2),
    ("2027-01-12T16:00-07:00", 1),
    ("5p.m.", 1),
    ("5 p.m.EST", 1),
    ("Tuesday@5.30pm", 1),
    ("Tuesday@noon", 1),
    ("2-4pm-ish", 1),
    ("Mon/Wed/Fri", 3),
    ("MON-FRI", 2),
    ("9AM EST-5PM EST", 2),
    ("Monday.Call me", 1),
    ("well...tuesday", 1),
    ("Follow-up:2027-01-12", 1),
    ("Tuesday-only", 1),
    ("report.pdf—Tuesday", 1),
    ("report.pdf,Tuesday", 1),
    ("e.g.tomorrow", 1),
    ("and/or Tuesday", 1),
    ("Tuesday--report.pdf", 1),
    ("5 pm America/Denver", 1),
  )
  expect phrases_in(body).size == count
}

test "so are their clocks" {
  expect phrases_in("9.30am EST-5.30pm EST") == ["9.30am EST", "5.30pm EST"]
}

test "a place's name is a clock, even if it looks like a file's" {
  table = places.parse("covers 2027-01-01 2027-12-31\nplace St. John's\nworks Mon\noffset -03:30")
  text = header_lines("St. John's", "St. John's") + "\n5 pm st.john's time"
  expect App.new("letter.txt", text, table).mentions()[0].words == "5 pm st.john's time"
}

test "a link after a time doesn't hold it back" {
  expect written_out("Can we talk Tuesday at 5 pm at meet.google.com/abc-defg-hij?")
    == "Can we talk Tuesday 12 January 2027 at 5:00 pm Tel Aviv time "
      + "(Tuesday 12 January 2027 at 8:00 am Denver time) at meet.google.com/abc-defg-hij?"
}
