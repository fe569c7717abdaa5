// Which of the names that people type are the same. Two cases' names are if they have the same
// `case_key`, and two methods' names are if they're the same `without_capitals`.
import unicode

// Gives the same text for names that differ only in capitals, spacing or invisible characters.
pub fn case_key(name: Str) -> Text {
  var visible = ""
  for char in name.chars {
    if not unicode.is_default_ignorable(char) { visible.push_char(char) }
  }

  without_capitals(unicode.words(visible).join(" "))
}

const dot_above = '\u{307}'

// Gives the same text for names that differ only in capitals, in any alphabet, or in whether an
// accent was typed apart from its letter. It isn't for showing.
//
// The capital of i is I in English but İ in Turkish, where I is the capital of ı. So all four are
// one letter.
pub fn without_capitals(name: Str) -> Text {
  if name.is_ascii() { return name.lower_ascii() }

  var plain = "", is_on_i = false
  for char in unicode.nfd(unicode.fold_full(unicode.nfd(name))).chars {
    if unicode.category(char) is not :nonspacing_mark { is_on_i = char is 'i' | 'ı' }
    if is_on_i and char == dot_above { continue }
    plain.push_char(if char == 'ı' { 'i' } else { char })
  }

  plain
}
