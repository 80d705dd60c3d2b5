// Returns the side that's ahead after a series of surveys. Each is two letters, one for each page.
fn ahead_after(surveys: Str) -> Side? {
  contents = surveys.words().map(pair => Both<Digest> { left: pair[..1], right: pair[1..] })
  var history = History.in_step(contents[0])
  for found in contents { history.observe(Sighting { contents: found }) }
  history.ahead()
}

test ahead_after {
  "ax ax"       => none
  "ax bx"       => :left
  "ax ay"       => :right
  "ax by"       => none
  "ax bx bx bx" => :left
  "ax bx cx"    => :left
  "ax bx by"    => none
  "ax bx ax"    => none
  "ax bx ay"    => :right
  "ax bx by bz" => :right
}
