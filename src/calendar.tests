fn landing(dated: Str, first_open: Str) -> Text {
  day = Date.parse(dated) else panic("that's a date")
  "{landing_month(day, YearMonth.parse(first_open) else panic("that's a month"))}"
}

expect landing("2026-12-31", "2027-01") == "2027-01"
expect landing("1999-06-15", "2027-01") == "2027-01"
expect landing("2027-01-01", "2027-01") == "2027-01"
expect landing("2027-02-01", "2027-01") == "2027-02"
