// The ways to type each word are between bars.
table Word | spellings: Str {
  ada      | "Ada|ADA|A\u{ad}da|Ada\u{200e}"
  marsh    | "Marsh|marsh|\u{feff}Mar\u{200b}sh"
  joined   | "AdaMarsh|Ada\u{2060}marsh"
  plain    | "Zoe|ZOE"
  accented | "Zo\u{eb}|ZOE\u{308}|Zoe\u{200d}\u{308}"
  dotless  | "I\u{15f}\u{131}k|I\u{15e}IK|\u{131}\u{15f}\u{131}k"
  dotted   | "\u{130}pek|ipek|I\u{307}PEK"
  sharp    | "Stra\u{df}e|STRASSE"
  irish    | "O'Day|O`Day|O\u{b4}Day|O\u{2bc}DAY|O\u{2018}Day|o\u{2019}day"
  bare     | "ODay"
  quoted   | "O\"Day|O\u{201c}Day|O\u{201d}Day"
  dashed   | "O-Day|O\u{2010}Day|O\u{2011}Day|O\u{2013}\u{200b}Day|O\u{2015}Day|O\u{2212}Day"
}

const spaces: [Str] = [" ", "  ", "\t", "\u{a0}", "\u{202f}", "\u{3000}", " \u{200f} "]

data TypedWord { word: Word, spelling: u8, space: u8 }

fn name_of(words: [TypedWord]) -> Name {
  Name(
    words
      .map(typed => {
        spellings = typed.word.spellings.split('|').list()
        spellings[Int(typed.spelling) % spellings.size] + spaces[Int(typed.space) % spaces.size]
      })
      .join("")
  )
}

test "a name matches however its words and spaces were typed" (words: List<TypedWord>) {
  usual = words.map(typed => TypedWord { word: typed.word, spelling: 0, space: 0 })
  expect name_of(words).match_key == name_of(usual).match_key
}

test "names only match if they have the same words" (a: List<TypedWord>, b: List<TypedWord>) {
  expect (name_of(a).match_key == name_of(b).match_key)
    == (a.map(typed => typed.word) == b.map(typed => typed.word))
}

test "an accent or a space between words still counts" {
  expect Name("Zoe").match_key != Name("Zo\u{eb}").match_key
    and Name("Ada Marsh").match_key != Name("AdaMarsh").match_key
}

test "a quote or a dash matches the others of its kind, and no other character" {
  (plain, kind) = each(
    ('\'', "'`\u{b4}\u{2bc}\u{2018}\u{2019}"),
    ('"', "\"\u{201c}\u{201d}"),
    ('-', "-\u{2010}\u{2011}\u{2012}\u{2013}\u{2014}\u{2015}\u{2212}"),
  )
  var matching = ""
  for (from, until) in [(0, 0x300), (0x2000, 0x2300)] {
    for code in from..until {
      char = Char.of(u32(code)) else panic("that's a character")
      if Name("a{char}b").match_key == Name("a{plain}b").match_key { matching.push_char(char) }
    }
  }

  expect matching == kind
}
