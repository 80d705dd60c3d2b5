// Returns the side that's ahead after a series of surveys. Each is two letters, one for each page.
fn ahead_after(surveys: Str) -> Side? {
  contents = surveys.words().map(pair => Both<Digest> { left: pair[..1], right: pair[1..] })
  var history = History.in_step(contents[0])
  for found in contents { history.observe(Sighting { contents: found }) }
  history.ahead()
}

test ahead_after {
  "ax ax"       => none
  "ax bx"       => :left
  "ax ay"       => :right
  "ax by"       => none
  "ax bx bx bx" => :left
  "ax bx cx"    => :left
  "ax bx by"    => none
  "ax bx ax"    => none
  "ax bx ay"    => :right
  "ax bx by bz" => :right
  "ax bx cy"    => :left
  "ax bx cy dy" => :left
  "ax bx cy cz" => none
  "ax bx cy cx" => :left
  "ax bx cy ay" => :right
  "ax bx cy ax" => none
}

// `merged` has the versions that come out as "A", on the left, or as "X" on the right.
fn reread_after(surveys: Str, merged: Str) -> Text {
  contents = surveys.words().map(pair => Both<Digest> { left: pair[..1], right: pair[1..] })
  var history = History.in_step(contents[0])
  for found in contents { history.observe(Sighting { contents: found }) }
  new = sides.both(side => {
    versions = contents.map(found => copy found.on(side))
    NewDigests {
      by_old: Map.of(versions, digest => {
        (copy digest, (if merged.contains(digest) { versions[0] } else { digest }).upper_ascii())
      }),
    }
  })

  after = history.reread(new)
  "{after.agreed.left}{after.agreed.right} {after.seen.left}{after.seen.right} {after.ahead()?.name else "-"}"
}

test reread_after {
  "ax", ""         => "AX AX -"
  "ax bx", ""      => "AX BX left"
  "ax bx", "b"     => "aX AX left"
  "ax bx cy", ""   => "AX CY left"
  "ax bx cy", "y"  => "AX CX left"
  "ax bx cy", "c"  => "aX AY left"
  "ax ay bz", "bz" => "Ax AX right"
}

test "in any series of surveys, an edit to both pages clears a change only by undoing it" {
  surveys = ["a", "b", "c"].flat_map(left => ["x", "y", "z"].map(right => left + right))
  var history = History.in_step(Both { left: "a", right: "x" }), in_step = "ax", last = "ax"
  for _ in 0..4 {
    now = surveys[each(0..9)]
    was_ahead = history.ahead()
    history.observe(Sighting { contents: Both { left: now[..1], right: now[1..] } })
    if was_ahead is some(side) and now[0] != last[0] and now[1] != last[1] {
      expect (history.ahead() == side) == (now[Int(side)] != in_step[Int(side)])
    }

    if history.ahead() is none { in_step = now }
    last = now
  }
}
