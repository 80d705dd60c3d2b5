// The English and Welsh words in dates and times, in lower case. Welsh ones include the mutations
// that follow "o" and "nos".

pub const months = full_months + short_months
pub const weekdays = full_weekdays + short_weekdays
pub const dotted_words: List<Text> = ["a.m", "p.m", "y.b", "y.p", "y.h"]
pub const halves_of_day = dotted_words + ["am", "pm", "yb", "yp", "yh"]
pub const short_forms = short_months + short_weekdays + halves_of_day

// Some sites put a full stop after every month and day, even "May" and "Iau".
pub const words_with_stops = months + weekdays + halves_of_day

const full_months: List<Text> = [
  "january", "february", "march", "april", "may", "june", "july", "august", "september", "october",
  "november", "december", "ionawr", "chwefror", "mawrth", "ebrill", "mai", "mehefin", "gorffennaf",
  "awst", "medi", "hydref", "tachwedd", "rhagfyr", "fawrth", "fai", "fehefin", "orffennaf", "fedi",
  "dachwedd", "ragfyr",
]

const short_months: List<Text> = [
  "jan", "feb", "mar", "apr", "jun", "jul", "aug", "sep", "sept", "oct", "nov", "dec", "ion", "chw",
  "chwe", "chwef", "maw", "ebr", "meh", "gor", "gorff", "aws", "med", "hyd", "tach", "rhag", "faw",
  "feh", "orff", "dach", "rag",
]

const full_weekdays: List<Text> = [
  "monday", "tuesday", "wednesday", "thursday", "friday", "saturday", "sunday", "llun", "mawrth",
  "mercher", "iau", "gwener", "sadwrn", "sul", "lun", "fawrth", "fercher", "wener",
]

const short_weekdays: List<Text> = [
  "mon", "tue", "tues", "wed", "weds", "thu", "thur", "thurs", "fri", "sat", "sun", "maw", "mer",
  "merch", "gwe", "gwen", "sad",
]
