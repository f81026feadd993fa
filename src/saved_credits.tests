import ./samples { song }

test "a saved credit that the library would refuse still gives its artists" {
  (title, artists) = each(
    ("Two", "Ada (feat. Bo"),
    ("Two", "Ada (feat.);Bo"),
    ("Two", "Ada;[ft. Bo]"),
    ("Two (feat. Bo", "Ada"),
    ("Two [featuring]", "Ada;Bo"),
  )
  found = read_back(song(title, artists, 3))
  expect found.title == Name("Two")
  expect found.artists.has(Name("Ada")) and found.artists.has(Name("Bo"))
}

test "a saved name that ends with a comma counts both with it and without" {
  expect read_back(song("Two", "Ada,;Bo", 3)).credit() == "Ada,; Bo; Ada"
}

test "a saved name that ends with a slash or a dash counts both with it and without" {
  lead = each("Ada/", "Ada /", "Ada -", "Ada \u{2212}")
  found = read_back(song("Two", each("{lead};Bo", "{lead} (feat. Bo)"), 3))
  for artist in [lead, "Ada", "Bo"] { expect found.artists.has(Name(artist)) }
}

test "a saved song with no credit is left as it is" {
  saved = song(each("\u{c9}t\u{e9}", "Six Ft. Under"), each("Zo\u{eb} Day;Bo", "The Loft. Band"), 3)
  expect read_back(saved) == saved
}
