// Names of people and places, which are typed by hand and so vary from sheet to sheet.

import unicode

// Leaves one plain space between words, and none around them.
pub fn tidy(name: Str) -> Text {
  var tidied = "", is_after_space = false
  for character in unicode.trim(name).chars {
    if character.is_space() {
      is_after_space = true
      continue
    }

    if is_after_space { tidied.push(' ') }
    is_after_space = false
    tidied.push_char(character)
  }

  tidied
}

// Names have the same key if they differ only in case, in extra spaces, in characters that can't be
// seen, in the style of a quote or a dash, or in how an accent is encoded.
pub fn key(name: Str) -> Text {
  var plain = ""
  for character in unicode.name_key(name).chars {
    if not unicode.is_default_ignorable(character) { plain.push_char(plain_form(character)) }
  }

  // A Turkish İ in lower case is an i with a second dot.
  tidy(plain).replace("i\u{307}", "i")
}

fn plain_form(character: Char) -> Char {
  match character {
    // Curly and low quotes, guillemets and primes.
    '"' | '\u{2018}'..='\u{201f}' | '«' | '»' | '‹' | '›' | '\u{2032}' | '\u{2033}' => '\''
    // Full-width quotes, and the accents and letters that are typed for an apostrophe.
    '\u{ff02}' | '\u{ff07}' | '`' | '´' | '\u{2bb}' | '\u{2bc}' => '\''
    // Hyphens and dashes, the minus sign, and their small and full-width forms.
    '\u{2010}'..='\u{2015}' | '\u{2212}' | '\u{fe58}' | '\u{fe63}' | '\u{ff0d}' => '-'
    // In capitals, a Turkish ı can't be told from an English i.
    'ı' => 'i'
    else => character
  }
}

expect tidy(" Ann \u{a0}de\tVries\n") == "Ann de Vries"
expect key("JOSÉ  Ruiz") == key("Jose\u{301} Ruiz")
expect key("José Ruiz") != key("Jose Ruiz")
