// The ways to type each word are between bars.
table Word | spellings: Str {
  ada      | "Ada|ADA|A\u{ad}da|Ada\u{200e}"
  marsh    | "Marsh|marsh|\u{feff}Mar\u{200b}sh"
  joined   | "AdaMarsh|Ada\u{2060}marsh"
  plain    | "Zoe|ZOE"
  accented | "Zo\u{eb}|ZOE\u{308}|Zoe\u{200d}\u{308}"
  dotless  | "I\u{15f}\u{131}k|I\u{15e}IK|\u{131}\u{15f}\u{131}k"
  dotted   | "\u{130}pek|ipek|I\u{307}PEK"
  sharp    | "Stra\u{df}e|STRASSE"
}

const spaces: [Str] = [" ", "  ", "\t", "\u{a0}", "\u{202f}", "\u{3000}", " \u{200f} "]

data TypedWord { word: Word, spelling: u8, space: u8 }

fn name_of(words: [TypedWord]) -> Name {
  Name(
    words
      .map(typed => {
        spellings = typed.word.spellings.split('|').list()
        spellings[Int(typed.spelling) % spellings.size] + spaces[Int(typed.space) % spaces.size]
      })
      .join("")
  )
}

test "a name matches however its words and spaces were typed" (words: List<TypedWord>) {
  usual = words.map(typed => TypedWord { word: typed.word, spelling: 0, space: 0 })
  expect name_of(words).match_key == name_of(usual).match_key
}

test "names only match if they have the same words" (a: List<TypedWord>, b: List<TypedWord>) {
  expect (name_of(a).match_key == name_of(b).match_key)
    == (a.map(typed => typed.word) == b.map(typed => typed.word))
}

test "an accent or a space between words still counts" {
  expect Name("Zoe").match_key != Name("Zo\u{eb}").match_key
    and Name("Ada Marsh").match_key != Name("AdaMarsh").match_key
}
