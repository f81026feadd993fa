// Generated duets, whose artists are known, and the many ways in which a library may write them.
import ./songs { Name, Song }

// Most of these have something that could be taken for a marker, a separator or a credit's end.
table Artist | typed: Str {
  plain      | "Ada Marsh"
  accented   | "Zo\u{eb}ft. \u{c9}lan"
  ampersand  | "Elm & Ember"
  comma      | "Salt, Sea and Sky"
  round      | "Bo (UK)"
  square     | "[x] Cy [2]"
  loft       | "The Loft. Band"
  little     | "Little Feat"
  longer     | "Featuringham (Feathers)"
}

table Title | before: Str               | after: Str {
  plain     | "Two"                     | ""
  under     | "Six Ft. Under"           | ""
  live      | "Up (Feathers)"           | " [Live]"
  remix     | "Sun  (Mix feat. Nobody)" | ", Part 2"
  nested    | "Sky (Live"               | ")"
}

table Marker | typed: Str {
  feat       | "feat. "
  tight_feat | "Feat."
  ft         | "FT.  "
  tight_ft   | "ft."
  featuring  | "feaTURing "
}

table Frame    | open: Str         | close: Str {
  space        | " "               | ""
  comma        | ", "              | ""
  tight_comma  | ","               | ""
  slash        | " / "             | ""
  tight_slash  | "/"               | ""
  list         | "; "              | ""
  tight_list   | ";"               | ""
  dash         | " - "             | ""
  long_dash    | "\u{a0}\u{2014} " | ""
  slash_round  | "/("              | ")"
  list_round   | "; ("             | ")"
  dash_square  | " \u{2013} ["     | "]"
  round        | " ("              | ")"
  tight_round  | "("               | ")"
  spaced_round | " ( "             | " )"
  square       | " ["              | "]"
}

type Separator = semicolon | credit(Frame, Marker)
data Guests { first: Artist, more: List<(Separator, Artist)> } where more.size <= 2
data Credit { frame: Frame, marker: Marker, guests: Guests }

pub type Duet { title: Title, lead: Artist, in_artists: List<Credit>, in_title: List<Credit> }
  where in_artists.size <= 2 and in_title.size <= 2

fn Credit.typed(self) -> Text {
  var text = "{@frame.open}{@marker.typed}{@guests.first.typed}"
  for (separator, guest) in @guests.more {
    text += match separator {
      :semicolon => "; {guest.typed}"
      :credit(frame, marker) => "{frame.open}{marker.typed}{guest.typed}{frame.close}"
    }
  }

  text + @frame.close
}

fn Credit.artists(self) -> List<Artist> {
  [@guests.first] + @guests.more.map(((_, guest)) => guest)
}

// A title's credits have to be in brackets, and any punctuation before those is the title's own.
fn Duet.title_credits(self) -> List<Credit> {
  @in_title.filter(credit => credit.frame.open.trim() is "(" | "[")
}

pub fn Duet.title_column(self) -> Text {
  "{@title.before}{@title_credits().map(credit => credit.typed()).join("")}{@title.after}"
}

pub fn Duet.artists_column(self) -> Text {
  "{@lead.typed}{@in_artists.map(credit => credit.typed()).join("")}"
}

// The song that the columns stand for.
pub fn Duet.song(self) -> Song {
  var artists: List<Artist> = [@lead] + @in_artists.flat_map(credit => credit.artists())
  for guest in @title_credits().flat_map(credit => credit.artists()) { artists.push_unique(guest) }

  Song {
    id: "duet",
    title: Name("{@title.before}{@title.after}"),
    artists: artists.map(artist => Name(artist.typed)),
    seconds: 3600,
  }
}

// A credit that ends the brackets in its lead's name, as in "Ada (UK feat. Bo)".
pub type InnerDuet { lead: Artist, is_square: Bool, credit: Credit, has_ending: Bool }

fn InnerDuet.lead_around(self, credit: Str) -> Text {
  brackets = if @is_square { "[Live{credit}]" } else { "(Live{credit})" }
  "{@lead.typed} {brackets}{if @has_ending { " Trio" } else { "" }}"
}

pub fn InnerDuet.artists_column(self) -> Text { @lead_around(@credit.typed()) }

pub fn InnerDuet.artists(self) -> List<Name> {
  [Name(@lead_around(""))] + @credit.artists().map(artist => Name(artist.typed))
}
