// How what people write is tidied and matched.
import unicode
import ./entries { Height }

// Returns the text with single spaces between its words, unless it has no words.
pub fn tidied(text: Str) -> Text? {
  words = unicode.split_where(text, char => char.is_space()).filter(word => not word.is_empty())
  if words.is_empty() { none } else { words.join(" ") }
}

// Ignores case, spaces, and the invisible characters that come with a pasted name.
pub fn key_of(name: Str) -> Text {
  visible = unicode.split_where(name, char => char.is_space() or unicode.is_default_ignorable(char))
  unicode.name_key(visible.join(""))
}

expect key_of(" Åsa\u{200b} BERG") == "åsaberg"

// People type ´ and ` for an apostrophe, and Unicode doesn't count the minus sign among its dashes.
const stops_and_apostrophes = ".．'’‘ʼ＇´`"
const minus_sign = '\u{2212}'

// Also ignores hyphens, dashes, full stops and apostrophes. Other names need them, as "A1-2" does.
pub fn handler_key(name: Str) -> Text {
  parts = unicode.split_where(name, char => {
    unicode.category(char) is :dash_punctuation
      or char == minus_sign
      or stops_and_apostrophes.contains("{char}")
  })

  key_of(parts.join(""))
}

pub fn read_height(text: Str) -> Height? {
  for height in Height.all {
    if text.equals_no_case_ascii(height.short) or text.equals_no_case_ascii(height.title) {
      return height
    }
  }

  none
}
