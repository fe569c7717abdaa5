// How the names that people type, of methods and of cases, are compared.
import unicode

const dot_above = '\u{307}'

// Gives the same text for names that differ only in capitals, in any alphabet, or in whether an
// accent was typed apart from its letter. It isn't for showing.
//
// The capital of i is I in English but İ in Turkish, where I is the capital of ı. So all four are
// one letter.
pub fn without_capitals(name: Str) -> Text {
  if name.is_ascii() { return name.lower_ascii() }

  var plain = "", is_on_i = false
  for char in unicode.nfd(unicode.fold_full(unicode.nfd(name))).chars {
    if unicode.category(char) is not :nonspacing_mark { is_on_i = char is 'i' | 'ı' }
    if is_on_i and char == dot_above { continue }
    plain.push_char(if char == 'ı' { 'i' } else { char })
  }

  plain
}
