import ./editing { after_keys, open, phrases_in }

test "Ctrl-G leaves file names, references, addresses and links whole" {
  kept = "Invoice INV-2027-01-12 is in report-2027-01-12.pdf and 2027-01-14.csv. "
    + "Write to tuesday@example.com or see https://example.com/tuesday for more. Pay by "
  (body, screen) = after_keys(open("{kept}2027-01-20."), "\x07")
  expect body == "{kept}Wednesday 20 January 2027."
  expect screen.contains("Wrote out 1. Left for you: 0.")
}

test phrases_in {
  "Monday/Tuesday"    => ["Monday", "Tuesday"]
  "Monday-Wednesday"  => ["Monday", "Wednesday"]
  "2027-01-12T15:00Z" => ["2027-01-12T15:00Z"]
}
