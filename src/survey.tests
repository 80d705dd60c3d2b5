import ./sample { site_of }

// Shows each pair, with = if it's sure and ? if it's not.
fn pairs_in(lines: Str) -> List<Text> {
  run(site_of(lines), Pairing.new()).by_left
    .values()
    .map(pair => {
      "{pair.pages.left} {if pair.standing == :uncertain { "?" } else { "=" }} {pair.pages.right}"
    })
    .sorted()
}

test "pages are paired by a picture, or by their numbers" {
  expect pairs_in("""
    cy/a/ffair.md: # Ffair|![](/pictures/1.jpg)
    cy/b/arian.md: # Arian|£1,250 a £3,400 erbyn 7:30
    cy/c/cerdd.md: # Cerdd|Pennill
    en/d/money.md: # Money|£1250 and £3400 by 7.30
    en/e/fair.html: <h1>Fair</h1><img src=https://paper.example/pictures/1.jpg>
    en/f/letter.md: # Letter|Dear editor
    """)
    == ["a/ffair.md = e/fair.html", "b/arian.md = d/money.md"]
}

test "headings decide between pages that are otherwise alike, but aren't enough to be sure" {
  expect pairs_in("""
    cy/a/un.md: # A|![](/1.jpg) 1250 3400|## B|### C|### D
    cy/a/dau.md: # A|![](/1.jpg) 1250 3400|## B|## C|## D
    en/b/one.md: # E|![](/1.jpg) 1250 3400|## F|### G|### H
    en/b/two.md: # E|![](/1.jpg) 1250 3400|## F|## G|## H
    """)
    == ["a/dau.md ? b/two.md", "a/un.md ? b/one.md"]
}

test "a tie is never sure, and pairs only one of the rivals" {
  expect pairs_in("""
    cy/a/un.md: # Un|![](/1.jpg) 1250 3400 5600 7800 9100 1234 2345
    en/b/one.md: # One|![](/1.jpg) 1250 3400 5600 7800 9100 1234 2345
    en/b/uno.md: # Uno|![](/1.jpg) 1250 3400 5600 7800 9100 1234 2345
    """)
    == ["a/un.md ? b/one.md"]
}

test "a stock picture isn't enough if the numbers disagree" {
  expect pairs_in("""
    cy/a/un.md: # Un|![](/hall.jpg) 1250 3400
    en/b/two.md: # Two|![](/hall.jpg) 5600 7800
    """)
    == ["a/un.md ? b/two.md"]
}

test "a tree may be empty" {
  expect pairs_in("cy/un.md: # Un").is_empty() and pairs_in("").is_empty()
}
