import ./duets { Duet, InnerDuet }
import ./songs { Name, is_same_song, shares_artist }

fn parse_rows(rows: Str) -> List<Song> { Library.parse("id,title,artists,length\n{rows}").songs }

test "a row may have quotes, spaces and several artists" {
  found = parse_rows(" s1 ,\"Rain, Again\", Ada & The Owls ; Bo,3:05\r\n")
  expect "{found[0]}" == `s1 "Rain, Again" by Ada & The Owls; Bo`
  expect found.size == 1 and found[0].artists.size == 2 and found[0].seconds == 185
}

test "a featured guest is an artist too" {
  found = parse_rows("s1,Rain,Little  Feat {each("feat.", "Ft.", "featuring", ";")} Bo,3:05\n")
  expect found[0].credit() == "Little Feat; Bo"
}

test "columns are found by name, and others are ignored" {
  library = Library.parse("length,year,artists,title,id\n0:01,1999,Ada,Rain,s1\n")
  expect library.find("s1")?.seconds == 1
  expect library.find("s2") is none
}

test "categories are trimmed, and blank ones are ignored" {
  (column, expected) =
    each(("", ""), (" ; \u{a0};", ""), (" Rock Gold ;;hit\u{a0}", "Rock Gold|hit"))
  library = Library.parse("categories,id,title,artists,length\n{column},s1,Rain,Ada,3:00\n")
  expect library.songs[0].categories.map(category => "{category}").join("|") == expected
}

test "a mistake is reported with its line" {
  (row, mistake) = each(
    ("s 2,Sun,Bo,3:00", Mistake.bad_id),
    (",Sun,Bo,3:00", Mistake.bad_id),
    ("s1,Sun,Bo,3:00", Mistake.repeated_id),
    ("s2, ,Bo,3:00", Mistake.no_title),
    ("s2,Sun,,3:00", Mistake.no_artist),
    ("s2,Sun,Bo;,3:00", Mistake.no_artist),
    (`s2,Sun,"Bo,;Cy",3:00`, Mistake.ambiguous),
    ("s2,Sun,Bo -;Cy,3:00", Mistake.ambiguous),
    ("s2,Sun [ft. Cy)],Bo (UK,3:00", Mistake.ambiguous),
    ("s2,Sun (f(ft. Cy)t. Di),Bo,3:00", Mistake.ambiguous),
    ("s2,(feat. Cy),Bo,3:00", Mistake.no_title),
    ("s2,Sun,(feat. Cy),3:00", Mistake.no_artist),
    ("s2,Sun (feat. Cy),,3:00", Mistake.no_artist),
  )
  expect parse_rows("s1,Rain,Ada,3:00\n{row}\n") fails e and e.reason == "line 3: {mistake.message}"
}

test "a length has to be minutes and seconds, and more than nothing" {
  expect parse_length(each("", "180", "0:00", "3:5", "3:60", "-3:00", "1:03:00", "99999999999:00"))
    is none
}

test "names match whatever their case, and however an accent was typed" {
  found = parse_rows("a,Halo,Zo\u{eb},3:00\nb,HALO,Bo;ZOE\u{308},4:00\nc,Halo,Cy,3:00\n")
  expect shares_artist(found[0], found[1]) and is_same_song(found[0], found[1])
  expect not shares_artist(found[0], found[2]) and not is_same_song(found[0], found[2])
}

test "a damaged library is read or refused, and never crashes" (position: u16, new_byte: u8) {
  var bytes = copy "id,title,artists,length\ns1,\"Rain, Again\",Ada;Bo,3:05\n".bytes
  bytes[Int(position) % bytes.size] = new_byte
  _ = Library.parse(bytes.utf8_lossy()) catch _ { return }
}

test "a song has just its own title and artists, however they're credited" (duet: Duet) {
  expect parse_rows("duet,\"{duet.title_column()}\",\"{duet.artists_column()}\",60:00\n")
    == [duet.song()]
}

test "a credit partway through brackets gives just its artists, in either column" (
  duet: InnerDuet,
) {
  column = duet.artists_column()
  found = parse_rows("a,Two,\"{column}\",3:00\nb,\"Two (ft. {column})\",Di,3:00\n")
  expect found[0].artists == duet.artists()
  expect found[1].title == Name("Two")

  // A title's guests are only listed once.
  var with_di: List<Name> = [Name("Di")]
  for artist in duet.artists() { with_di.push_unique(artist) }
  expect found[1].artists == with_di
}

const pieces: [Str] = ["(", ")", "[", "]", ",", ";", "/", " -", " ", "ft.", "(ft. ", "Ada", "Bo"]
type Piece = Int where 0 <= it < pieces.size

test "a row is refused, or has the same title and artists once it's saved" (
  drawn: List<Piece>,
  is_in_title: Bool,
) {
  jumble = "\"Cy{drawn.map(piece => pieces[piece]).join("")}Di\""
  columns = if is_in_title { "{jumble},Ed" } else { "Two,{jumble}" }
  found = parse_rows("a,{columns},3:00\n") catch e {
    expect e.reason.starts_with("line 2: ")
    return
  }

  var saved = copy found[0]
  saved_credits.find_guests(edit saved)
  expect saved == found[0]
}

test "a credit has to be closed and to name somebody, in either column" {
  (credit, mistake) = each(
    ("(feat. Bo", Mistake.unclosed),
    ("[ft. Bo)", Mistake.unclosed),
    ("(feat. Bo (UK)", Mistake.unclosed),
    ("(feat. Bo [ft. Cy)", Mistake.unclosed),
    ("(featuring", Mistake.unclosed),
    ("(feat.)", Mistake.no_artist),
    ("[featuring]", Mistake.no_artist),
    ("(ft. \u{a0})", Mistake.no_artist),
    ("(ft. Bo;)", Mistake.no_artist),
  )
  columns = each("Two {credit},Ada", "Two,Ada {credit}")
  expect parse_rows("s1,{columns},3:00\n") fails e and e.reason == "line 2: {mistake.message}"
}
