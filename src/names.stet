// Names of people and places, which are typed by hand and so vary from sheet to sheet.

import unicode

// Leaves one plain space between words, and none around them.
pub fn tidy(name: Str) -> Text {
  var tidied = "", is_after_space = false
  for character in unicode.trim(name).chars {
    if character.is_space() {
      is_after_space = true
      continue
    }

    if is_after_space { tidied.push(' ') }
    is_after_space = false
    tidied.push_char(character)
  }

  tidied
}

// Names have the same key if they differ only in case, in spacing or in how an accent is encoded.
pub fn key(name: Str) -> Text { unicode.name_key(tidy(name)) }

expect tidy(" Ann \u{a0}de\tVries\n") == "Ann de Vries"
expect key("JOSÉ  Ruiz") == key("Jose\u{301} Ruiz")
expect key("José Ruiz") != key("Jose Ruiz")
