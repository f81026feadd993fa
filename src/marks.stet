// Reads text as a person sees it, by looking past invisible marks. A space counts as visible.
import unicode

// Such as a direction mark, a zero-width space or a soft hyphen.
pub fn is_invisible(char: Char) -> Bool { unicode.is_default_ignorable(char) }

fn is_space_or_mark(char: Char) -> Bool { char.is_space() or is_invisible(char) }

pub fn first_visible(text: Str) -> Char? { (try split_first_visible(text)).0 }
pub fn last_visible(text: Str) -> Char? { (try split_last_visible(text)).1 }

pub fn ends_with_space(text: Str) -> Bool { last_visible(text) is some(last) and last.is_space() }

// Returns the first visible character, and the text after it.
fn split_first_visible(text: Str) -> (Char, Str)? {
  var rest = unicode.split_prefix_where(text, is_invisible).1
  first = try rest.next_char()
  (first, rest)
}

// Returns the text before the last visible character, and that character.
pub fn split_last_visible(text: Str) -> (Str, Char)? {
  var rest = unicode.split_suffix_where(text, is_invisible).0
  last = try rest.next_back()
  (rest, last)
}

// Returns what follows `word`, if the text begins with it. `word` is in lower case, and matches
// either case.
pub fn strip_word(text: Str, word: Str) -> Str? {
  var rest = text
  for letter in word.chars {
    (first, after) = try split_first_visible(rest)
    if first.lower_ascii() != letter { return none }
    rest = after
  }

  rest
}

// Marks among or after the spaces go with them. Those that touch the last word stay.
pub fn drop_trailing_spaces(text: Str) -> Str {
  (_, trailing) = unicode.split_suffix_where(text, is_space_or_mark)
  (_, spaces) = unicode.split_prefix_where(trailing, is_invisible)
  text[..text.size - spaces.size]
}

// If there are spaces before the first word, this drops all that comes before the last of them.
pub fn keep_one_leading_space(text: Str) -> Str {
  (leading, _) = unicode.split_prefix_where(text, is_space_or_mark)
  (before, _) = split_last_visible(leading) else return text
  text[before.size..]
}

// Drops the spaces at both ends, and any marks that they part from the words.
pub fn drop_outer_spaces(text: Str) -> Str {
  unicode.trim(keep_one_leading_space(drop_trailing_spaces(text)))
}
