// The title and the artists, with bars between them.
fn parts_of(title: Str, artists: Str) -> Text {
  found = Credits.parse(title, artists)
  ([found.title] + found.artists).map(name => "{name}").join("|")
}

test parts_of {
  "Two", "Ada (feat. Bo) (UK); Cy"                => "Two|Ada (UK)|Bo|Cy"
  "Two", "Ada , (feat. Bo), ft. Cy"               => "Two|Ada|Bo|Cy"
  "Two", "Ada (UK feat. Bo)"                      => "Two|Ada (UK)|Bo"
  "Two", "Ada (UK; Bo) [US ft. Cy] Trio; Di"      => "Two|Ada (UK) [US] Trio|Bo|Cy|Di"
  "Two", "Ada (UK; Bo (US; Cy) Duo)"              => "Two|Ada (UK)|Bo (US) Duo|Cy"
  "Two", "Ada (UK [ft. Sunn O)))] ft. Bo)"        => "Two|Ada (UK)|Sunn O)))|Bo"
  "Two", "Ada (, feat. Bo)"                       => "Two|Ada|Bo"
  "Two (ft. Bo)", "Ada (UK; Bo)"                  => "Two|Ada (UK)|Bo"
  "Two", "Ada [feat. Sunn O)))]"                  => "Two|Ada|Sunn O)))"
  "Two", "Ada\u{a0}featuring\u{a0}Bo ft.!!!"      => "Two|Ada|Bo|!!!"
  "Two", "Ada (feat. Bo (ft. Cy))"                => "Two|Ada|Bo|Cy"
  "Two", "Ada; (feat. Bo) Cy"                     => "Two|Ada|Cy|Bo"
  "Two", "Ada // feat. Bo; - ft. Cy"              => "Two|Ada|Bo|Cy"
  "Two", "+/- feat. Bo -ft. Cy"                   => "Two|+/-|Bo -ft. Cy"
  "Two / (feat. Bo)feat. Cy", "Ada"               => "Two / feat. Cy|Ada|Bo"
  "Two feat. Bo", "Ada feat Bo"                   => "Two feat. Bo|Ada feat Bo"
  "Two (Ft. Worth) (Ft Worth)", "Ada"             => "Two (Ft Worth)|Ada|Worth"
  "(feat. Bo) Two", "Ada"                         => "Two|Ada|Bo"
  "Two (feat. Bo)[Live]", "Ada"                   => "Two [Live]|Ada|Bo"
  "One; Two (ft. bo; Cy  Day) [ft. CY DAY]", "Bo" => "One; Two|Bo|Cy Day"
}

test "a name or a title with no credit is left whole" {
  text = each(
    "Loft.",
    "Defeat. Featuring's",
    "Left-ft. Swing",
    "Left\u{2013}ft. Swing",
    "AC/DC - Live",
    "6ft. Tall",
    "Ada (6 ft.)",
    "Ada [also featuring]",
    "Six Ft., Two",
    "Ada (feat Bo)",
    "Ada (UK",
    "Ada ()]",
    "Ada,",
  )
  expect parts_of(text, "{text};{text}") == "{text}|{text}|{text}"
  expect not Credits.parse(text, text).has_unclosed_credit
}

test "a marker is part of a name before a semicolon, and a credit after one" {
  expect parts_of("Two", "Little Feat.;Ft. Worth") == "Two|Little Feat.|Worth"
}

test "a marker counts straight after any closing bracket, in either column" {
  (lead, artists) = each(
    ("Ada (UK)", "Ada (UK)"),
    ("Ada [2]", "Ada [2]"),
    ("Ada(ft. Cy)", "Ada|Cy"),
    ("Ada [ft. Cy]", "Ada|Cy"),
  )
  column = "{lead}{each("feat. ", "FT.", "Featuring ")}Bo"
  expect parts_of("Two", column) == "Two|{artists}|Bo"
  expect parts_of("Two (ft. {column})", "Di") == "Two|Di|{artists}|Bo"
}

const pieces: [Str] = [
  "(",
  ")",
  "[",
  "]",
  ",",
  ";",
  "/",
  "-",
  " ",
  "\u{a0}",
  "ft.",
  "Featuring",
  "\u{eb}",
]

type Piece = Int where 0 <= it < pieces.size

test "no jumble of brackets and markers loses a letter of a name" (drawn: List<Piece>) {
  text = drawn.map(piece => pieces[piece]).join("")
  expect parts_of(text, "Ada").contains("\u{eb}") == text.contains("\u{eb}")
  expect parts_of("Two", text).count("\u{eb}") == text.count("\u{eb}")
}
