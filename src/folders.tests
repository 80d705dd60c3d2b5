import ./history { History }
import ./pairing { Pair }

// Each word of `pairs` has two folders, around = for a sure pair of pages or ? for an uncertain
// one.
fn counterpart_after(pairs: Str, folder: Str) -> Text {
  var known = Pairing.new()
  for at, word in pairs.words().list() {
    folders = word.split_in(ascii_set("=?"))
    _ = known.add(Pair {
      pages: Both { left: "{folders[0]}/{at}.md", right: "{folders[1]}/{at}.md" },
      standing: if word.has('?') { :uncertain } else { :matched },
      history: History.in_step(Both { left: "", right: "" }),
    })
  }

  Folders.learn(known).counterpart(:left, folder)
}

test counterpart_after {
  "newyddion=news", "newyddion"                                => "news"
  "newyddion?news", "newyddion"                                => "newyddion"
  "newyddion/2026/mai=news/2026/may", "newyddion/2027/mai"     => "news/2027/may"
  "newyddion=news llefydd/bro=places/local", "newyddion/bro"   => "news/local"
  "newyddion/chwaraeon=sport", "newyddion/chwaraeon"           => "sport"
  "newyddion/chwaraeon=sport", "archif/chwaraeon"              => "archif/sport"
  "newyddion=news newyddion=sport", "newyddion"                => "newyddion"
  "newyddion=news newyddion=sport newyddion=news", "newyddion" => "news"
  "newyddion=news newyddion=news llythyrau=news", "llythyrau"  => "llythyrau"
}
