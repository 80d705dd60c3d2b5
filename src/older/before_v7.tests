import ../contents { Source }
import ../differences
import ../sample

fn shown(before: Str, after: Str) -> Text {
  ignored = Ignored { names: ["x"] }
  (earlier, later) = to_compare(
    Version.of(:html, sample.parse(:html, before)),
    Version.to_keep(Source.of(:html, after), ignored),
    ignored,
  )

  differences.between(earlier, later).join("|")
}

test shown {
  "<p>£2<p id=x>Issue 9</p>", "<p>£3<p id=x>Issue 10</p>"         => "- £2|+ £3"
  "<p>A<p id=x>Buy</p>", "<p>A<p id=x>Sell</p>"                   => "- Buy|+ Sell"
  "<p>£2 <b id=x>Buy</b>", "<p>£3 <b id=x>Buy</b>"                => "- £2 Buy|+ £3 Buy"
  "<p>Day 1<p id=x>Day 2</p>", "<p id=x>Day 3</p>"                => "- Day 1|- Day 2|+ Day 3"
  "<img src=1><b id=x><img src=2></b>", "<b id=x><img src=2></b>" => "Elsewhere:|- picture: 1"
}
