// Tries the rule for stamps on whole pages. The spellings are listed afresh here, so that a word
// that's missing from the code is noticed.
import ./contents
import ./sample

const labels_with_last: List<Text> = [
  "Last updated",
  "Last updated:",
  "This page was last edited on",
  "**Last modified:**",
  "LAST REVIEWED",
  "Diweddarwyd ddiwethaf:",
  "Diweddariad diwethaf -",
  "Adolygwyd y dudalen hon ddiwethaf ar",
]

const other_labels: List<Text> = [
  "Updated", "Update:", "Revised:", "Page modified on", "Diweddarwyd", "Diweddariad:",
  "Golygwyd ar", "Wedi’i diweddaru",
]

const month_spellings = """
  January February March April May June July August September October November December
  Jan Feb Mar Apr Jun Jul Aug Sep Sept Oct Nov Dec
  Jan. Feb. Mar. Apr. Jun. Jul. Aug. Sep. Sept. Oct. Nov. Dec.
  Ionawr Chwefror Mawrth Ebrill Mai Mehefin Gorffennaf Awst Medi Hydref Tachwedd Rhagfyr
  Fawrth Fai Fehefin Orffennaf Fedi Dachwedd Ragfyr
  Ion Chwef Chw Maw Ebr Meh Gorff Gor Hyd Tach Rhag
  Ion. Chwef. Chw. Maw. Ebr. Meh. Gorff. Gor. Hyd. Tach. Rhag.
  """

const weekday_spellings = """
  Monday Tuesday Wednesday Thursday Friday Saturday Sunday
  Mon Tue Tues Wed Weds Thu Thur Thurs Fri Sat Sun Mon. Tues. Wed. Thurs. Fri. Sat. Sun.
  Llun Mawrth Mercher Iau Gwener Sadwrn Sul Maw Mer Gwe Gwen Sad Llun. Maw. Mer. Gwen. Sad.
  """

const times: List<Text> = [
  "10:15", "at 10:15 a.m.", "at 3.15pm", "7pm", "at 7 P.M.", "at 23:59:07 GMT", "am 10:15 y.b.",
  "am 3 o'r gloch", "am 7.30yh", "at noon",
]

type Order = day_first | month_first | ordinal | welsh_ordinal | hyphens | slashes
type Place = before | after

// Each u8 chooses from one of the lists above.
data Stamp {
  says_last: Bool,
  label: u8,
  order: Order,
  day: u8,
  month: u8,
  has_year: Bool,
  weekday: (Place, u8)?,
  time: (Place, u8)?,
}

fn Stamp.text(self) -> Text {
  labels = if @says_last { labels_with_last } else { other_labels }
  day = Int(@day) % 28 + 1
  month = word_of(month_spellings, @month)
  (date, year) = match @order {
    :day_first => ("{day} {month}", " 2026")
    :month_first => ("{month} {day}", ", 2026")
    :ordinal => ("the {day}th of {month}", " 2026")
    :welsh_ordinal => ("y {day}fed o {month}", ", 2026")
    :hyphens => ("{day}-{month}", "-2026")
    :slashes => ("{day}/{@month % 12 + 1}", "/26")
  }

  var text = if @has_year { date + year } else { date }
  if @weekday is some((place, choice)) {
    weekday = word_of(weekday_spellings, choice)
    text = if place == :before { "{weekday}, {text}" } else { "{text} ({weekday})" }
  }

  if @time is some((place, choice)) {
    time = times[Int(choice) % times.size]
    text = if place == :before { "{time}, {text}" } else { "{text} {time}" }
  }

  "{labels[Int(@label) % labels.size]} {text}"
}

fn word_of(list: Str, choice: u8) -> Text {
  words = list.words().list()
  copy words[Int(choice) % words.size]
}

// The page has @ where the stamp goes, and # for a number that's part of its contents.
table Setting   | format: contents.Format | page: Str {
  paragraph     | :markdown               | "Room for #\n\n@\n\n# seats"
  sentence      | :markdown               | "Room for #. @"
  after_quote   | :markdown               | "\"Room for #.\" @"
  before_news   | :markdown               | "@; # seats are left"
  signed        | :markdown               | "@ by Ann and # others"
  line          | :markdown               | "Call Ann on #\n@\n#"
  above_a_time  | :markdown               | "Call the office\n@\n7.# on Friday"
  above_a_day   | :markdown               | "> @\n> Friday 7.#"
  html_line     | :html                   | "<p>Call Ann on #<br><i>@</i><br># seats</p>"
  html_source   | :html                   | "<p>Call Ann on #\n  @\n</p>"
  before_strike | :html                   | "<p>@<br><del># seats</del></p>"
}

fn Setting.digest(self, stamp: Str) -> Text {
  contents.digest(sample.read(@format, @page.replace("#", "15").replace("@", stamp)))
}

test "a label and a date are a stamp just if there's a year, or the label says last" (
  stamp: Stamp,
) {
  for setting in Setting.all {
    is_ignored = setting.digest(stamp.text()) == setting.digest("Updated 1 May 2020")
    expect (setting, is_ignored) == (setting, stamp.has_year or stamp.says_last)
  }
}

test "a stamp never hides the numbers around it" (stamp: Stamp) {
  for setting in Setting.all {
    pieces = setting.page.split('#').list()
    for at in 1..pieces.size {
      digests = [15, 16].map(number => {
        page = "{pieces[..at].join("15")}{number}{pieces[at..].join("15")}"
        contents.digest(sample.read(setting.format, page.replace("@", stamp.text())))
      })

      expect digests[0] != digests[1]
    }
  }
}

test "a label and a date in the middle of a sentence are contents" (stamp: Stamp) {
  digests = [0, 1].map(day => {
    Setting.paragraph.digest("Prices {Stamp { ..stamp, day: u8(day) }.text()}")
  })

  expect digests[0] != digests[1]
}

test "every day and month is known" {
  for month in month_spellings.words() { expect without_stamps("Updated 3 {month} 2026") == "" }
  for weekday in weekday_spellings.words() {
    expect without_stamps("Updated {weekday} 3 May 2026") == ""
  }
}

fn remainder(text: Str) -> Text { without_stamps(text) }

test remainder {
  "Last updated 3 May"                                => ""
  "Updated May 2026"                                  => ""
  "Updated 5/2026"                                    => ""
  "Updated 2026-05"                                   => ""
  "Updated 5/31/2026"                                 => ""
  "Updated 3 May 2026 10:15 Sunday"                   => ""
  "Updated May. 3, 2026"                              => ""
  "Updated 3 May 26 at 10"                            => ""
  "Updated 2026-05-03T10:15:00+01:00"                 => ""
  "Updated Mon May 4 10:15:00 BST 2026"               => ""
  "Diweddarwyd nos Fawrth 3 Mawrth 2026 am 7 yr hwyr" => ""
  "Diweddarwyd Mawrth 3, 2026"                        => ""
  "[ Updated 3 May 2026, reviewed 4 May 2026 ]"       => ""
  "Last\nupdated 3\nMay\n2026\nat 10:15\na.m."        => ""
  "Call Ann\nupdated 3 May 2026"                      => "Call Ann"
  "Call us\nlast updated 3 May"                       => "Call us"
  "Revised\nUpdated 3 May 2026 (by Ann)"              => "Revised (by Ann)"
  "Last updated 3 Jan. Friday is busy"                => "Friday is busy"
  "Last updated 3 Jan. At 7.30 we eat"                => "At 7.30 we eat"
  "Last updated 3 May. 2000 people came"              => "2000 people came"
  "Last updated 3 May\n2000 people came"              => "2000 people came"
  "Updated 3 May 2026. 7.30"                          => "7.30"
  "Updated 3 May 2026: 7.30 on Friday"                => "7.30 on Friday"
  "Updated 3 May 2026 - Saturday bus is off"          => "Saturday bus is off"
  "Updated 3 May 2026 at 10 High Street"              => "at 10 High Street"
}

test "news is kept whole" {
  news = each(
    "Update: 7.30 on Friday",
    "Last updated on Friday at 7.30",
    "Revised: 14 June at 7pm",
    "Revised: 14 June 10 am",
    "Revised: 14 June 19.30",
    "Revised: 14/6",
    "Revised: 14 June, 20 seats left",
    "Revised: 14 June - 2000 seats left",
    "Revised: 14-21 June 2026",
    "Update: last Sunday, 14 June",
    "Update: 4-4-2",
    "Update: 13/2026",
    "Update: 13/13/2026",
    "Prices will be\nupdated on 1 April 2027",
    "Caiff y prisiau eu\ndiweddaru ar 1 Ebrill 2027",
  )

  expect without_stamps(news) == news.replace("\n", " ")
}
