import ./sample

fn wording(source: Str) -> Wording { Wording.of(sample.read(:markdown, source)) }
fn language(source: Str) -> Language? { wording(source).language }

test language {
  "Mae'r ffair yn y neuadd, ac mae croeso i bawb." => :welsh
  "The fair is in the hall at Pen y Bont."         => :english
  "Mae'r ffair yn y neuadd. The fair is in the hall." => none
  "The fair"                                       => none
}

fn is_bare(source: Str) -> Bool { wording(source).is_bare }

test is_bare {
  ""                               => true
  "# Ffair\n[English](/en/fair) →" => true
  "Dewch. [English](/en/fair)"     => false
  "![](ffair.jpg)"                 => false
}

test "only a short page can be an apology" {
  expect wording("Ar gael yn Saesneg yn unig.").is_apology
  expect not wording("The talk is in Welsh only. {"More words. ".repeat(20)}").is_apology
}

test "a lightly edited copy shares most of its text" {
  long = List.filled_by(500, n => "a".repeat(n + 1)).join(" ")
  expect wording(long).percent_shared(wording("# {long.upper_ascii()}")) == 100
  expect wording(long).percent_shared(wording("A few new words. {long}")) > 90
  expect wording(long).percent_shared(wording("Something else altogether")) == 0
  expect wording("").percent_shared(wording("")) == 0
}
