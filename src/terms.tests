import ./helpers { date }

fn first_day(count: Size, unit: Unit, start: Str) -> Date? {
  Length { count, unit }.counted_from(date(start)).first_free_day()
}

test "a file is kept through the last day of its period" {
  term = Length { count: 7, unit: :years }.counted_from(date("2019-06-30"))
  expect not term.is_over(date("2026-06-30")) and term.is_over(date("2026-07-01"))
  expect first_day(90, :days, "2026-01-01") == date("2026-04-02")
  expect first_day(0, :days, "2026-12-31") == date("2027-01-01")
}

test "a period that ends in a short month lasts to the end of it" {
  expect first_day(1, :years, "2024-02-29") == date("2025-03-01")
  expect first_day(1, :months, "2024-01-31") == date("2024-03-01")
}

test "a period that runs off the calendar never ends" {
  expect first_day(each(0, 1, Size.largest()), each(Unit.all), "9999-12-31") is none
}

test "an unknown end outlasts any date, and forever outlasts that" {
  expect later(:through(date("9999-12-31")), :undated) == :undated
  expect later(:forever, :undated) == :forever
}

expect "{Length { count: 1, unit: :years }}, {Length { count: 6, unit: :months }}"
  == "1 year, 6 months"
