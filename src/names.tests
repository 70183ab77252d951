// The claims use `key` to say who is the same person, so only these tests can show it to be wrong.

import ./samples { dashes, quotes }

fn characters_where(is_wanted: fn(Char) -> Bool) -> List<Char> {
  var found = List<Char>()
  for code in 0..0x110000 {
    if Char.of(u32(code)) is some(character) and is_wanted(character) { found.push(character) }
  }

  found
}

test "no character that can't be seen makes a name someone else's" {
  for unseen in characters_where(unicode.is_default_ignorable) {
    expect key("{unseen} An{unseen}n {unseen} Lee{unseen}") == key("Ann Lee")
  }
}

test "no letter's case or encoding makes a name someone else's" {
  for letter in characters_where(found => unicode.is_upper(found) or unicode.is_lower(found)) {
    name = "A{letter}n"
    for other in [unicode.upper(name), unicode.lower(name), unicode.lower_simple(name)] {
      expect key(other) == key(name) and key(unicode.nfd(other)) == key(name)
    }
  }
}

test "no style of quote or dash makes a name someone else's" {
  for marks in [quotes, dashes] {
    expect Set.of(marks.char_list().map(mark => key("A{mark}B"))).size == 1
  }
}

test "only the listed marks are taken for a quote or a dash" {
  (marks, plain) = each((quotes, "A'B"), (dashes, "A-B"))
  wanted = key(plain)
  for found in characters_where(character => key("A{character}B") == wanted) {
    // Unicode has a second code for ` and for ´.
    expect marks.contains(unicode.nfd("{found}"))
  }
}

test "names that read differently are different people's" {
  names = ["Lin An", "Li Nan", "Lin-An", "Lin'An", "Lín An", "Lin Ȧn", "Len An", "Lin An 2", "林安"]
  expect Set.of(names.map(name => key(name))).size == names.size
}
