// Reads a date in English or Welsh, with any weekday and time. It takes no more than that, since
// whatever it takes for part of a stamp can then be changed unnoticed.
import unicode
import ./calendar { halves_of_day, months, weekdays }
import ./sentences { Cursor }

pub data Date { end: Cursor, has_year: Bool }

// Reads the date that comes just after `start`.
pub fn read(start: Cursor) -> Date? {
  timed = past_time(start.past_any(["on", "ar"])) else start

  // "Mawrth" is both a weekday and a month.
  date = try (date_after_weekday(timed) else bare_date(timed))
  end = past_day_and_time(date.end)

  // The `date` command puts the year last, as in "May 4 10:15:00 BST 2026".
  if not date.has_year and end.next() is some(year) and is_year(year.word) and year.is_at_end() {
    return Date { end: year, has_year: true }
  }

  Date { end, has_year: date.has_year }
}

// Whether `text` has no words but a date's. A computer's date may be any run of numbers.
pub fn is_only_date(text: Str) -> Bool {
  rest = read(Cursor { rest: text })?.end.rest else text
  not rest.trim_suffix("Z").chars.any(c => unicode.is_letter(c))
}

fn date_after_weekday(start: Cursor) -> Date? {
  day = try past_weekday(start)
  bare_date(past_time(day) else day)
}

const ordinal_endings: List<Text> = [
  "st", "nd", "rd", "th", "af", "il", "ydd", "ed", "fed", "eg", "ain",
]

fn bare_date(start: Cursor) -> Date? {
  before = start.past_any(["on", "at", "of", "in", "ar", "o", "ym", "yn"])
  if before.next() is some(numeral) and numeric_date_has_year(numeral.word) is some(has_year) {
    return Date { end: numeral, has_year }
  }

  if past_day(before) is some(day) { return with_year(try past_month(day.past_any(["of", "o"]))) }
  month = try past_month(before)
  if past_day(month) is some(day) { return with_year(day) }
  Date { end: try past_year(month), has_year: true }
}

fn past_day(start: Cursor) -> Cursor? {
  day = try start.past_any(["the", "y", "yr"]).next()
  if is_up_to(31, day.word) { day.past_any(ordinal_endings) } else { none }
}

fn past_month(start: Cursor) -> Cursor? { start.past_any(["mis", "fis"]).past(months) }

fn with_year(day_and_month: Cursor) -> Date {
  year = past_year(day_and_month) else return Date { end: day_and_month, has_year: false }
  Date { end: year, has_year: true }
}

// There's no year in "14 June: 2000 tickets left", or in "14 June 10 am".
fn past_year(start: Cursor) -> Cursor? {
  year = try start.next()
  is_last = past_day_and_time(year).is_at_end()
  is_full = is_year(year.word) and (year.tie == :close or is_last)
  is_short = is_short_year(year.word) and year.tie == :close and not year.gap.has(',') and is_last
  if is_full or is_short { year } else { none }
}

// Returns none unless it's a date such as 2026-05-03, 3.5.26, 5/2026 or 3/5.
fn numeric_date_has_year(numeral: Str) -> Bool? {
  match numeral.split_in(ascii_set("-/.")) {
    [year, month, day] if is_year(year) and is_day_and_month(day, month) => true
    [a, b, year] if is_day_and_month(a, b) and (is_year(year) or is_short_year(year)) => true
    [a, b] if (is_year(a) and is_up_to(12, b)) or (is_up_to(12, a) and is_year(b)) => true
    [a, b] if is_day_and_month(a, b) and not numeral.has('.') => false  // 7.12 is a time.
    else => none
  }
}

fn is_day_and_month(a: Str, b: Str) -> Bool {
  (is_up_to(31, a) and is_up_to(12, b)) or (is_up_to(12, a) and is_up_to(31, b))
}

fn is_up_to(most: Int, word: Str) -> Bool { word.to_int() is some(n) and 1 <= n <= most }
fn is_year(word: Str) -> Bool { word.to_int() is some(1900..=2100) }
fn is_short_year(word: Str) -> Bool { word.size == 2 and word.to_int() is not none }

// Steps over any weekday and time that follow a date. Those on the next line, or that lead into
// more words, as in "3 May 2026 - Saturday bus is off", are news.
fn past_day_and_time(date: Cursor) -> Cursor {
  if runs_on(date) and past_weekday(date) is some(day) {
    end = if runs_on(day) { past_time(day) else day } else { day }
    return if end.is_at_end() { end } else { date }
  }

  time = (if runs_on(date) { past_time(date) } else { none }) else return date
  if runs_on(time) and past_weekday(time) is some(day) and day.is_at_end() { return day }
  if time.is_at_end() or date.next()?.tie == :close { time } else { date }
}

fn runs_on(start: Cursor) -> Bool { start.next() is some(next) and next.tie != :apart }

fn past_weekday(start: Cursor) -> Cursor? {
  start.past_any(["on", "ar"]).past_any(["dydd", "ddydd", "nos"]).past(weekdays)
}

// The "t" is the one in 2026-05-03T10:15:00Z.
fn past_time(start: Cursor) -> Cursor? {
  at = start.past(["at", "am", "t"])
  hour = try (at else start).next()
  if hour.is_after(["noon", "midday", "midnight"]) { return past_zone(hour) }
  is_hour = is_up_to(12, hour.word)
  if not is_hour and not is_clock_time(hour.word) { return none }
  if past_time_of_day(hour) is some(end) { return past_zone(end) }
  if not is_hour or (at is not none and hour.is_at_end()) { past_zone(hour) } else { none }
}

// 7.30, 19:30 and 19:30:00 are, but 3.05.26 isn't.
fn is_clock_time(numeral: Str) -> Bool {
  (hour, some(rest)) = numeral.cut(if numeral.has(':') { ':' } else { '.' }) else return false
  minutes = rest.cut(':').0
  hour.to_int() is some(0..=24) and minutes.size == 2 and minutes.to_int() is some(0..=59)
}

// Steps over words such as "p.m." or "o'r gloch y prynhawn", and returns none if there are none.
fn past_time_of_day(hour: Cursor) -> Cursor? {
  on_the_hour =
    hour.past(["o'clock", "o’clock", "noon"]) else hour.past(["o'r", "o’r"])?.past(["gloch"])
  start = on_the_hour else hour
  start.past(halves_of_day)
    else start.past(["y", "yr"])?.past(["bore", "prynhawn", "pnawn", "hwyr", "nos"])
    else on_the_hour
}

fn past_zone(time: Cursor) -> Cursor {
  named = time.past_any(["gmt", "bst", "utc", "z"])
  offset = named.next() else return named
  if offset.gap is "+" | " +" and offset.word[0].is_digit() { offset } else { named }
}
