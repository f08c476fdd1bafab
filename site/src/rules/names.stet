// The names that people type: of the fair, its zones, its roles and its people.
import unicode

// Longer names, or taller piles of accents, would still fit, but would print too small to read.
pub table Kind | most_letters: Int {
  fair         | 48
  zone         | 28
  role         | 32
  person       | 70
}

pub const most_accents = 8

// Puts a name on one line, with single spaces.
pub fn tidy(typed: Str) -> Text { unicode.words(typed).join(" ") }

// This is the same for names that differ only in their case or their spacing.
pub fn key(name: Str) -> Text { unicode.name_key(tidy(name)) }

pub fn are_alike(a: Str, b: Str) -> Bool { key(a) == key(b) }

// This also takes all apostrophes as one, and leaves out invisible marks, since a list of people
// has been through other keyboards and programs.
pub fn person_key(name: Str) -> Text {
  visible = unicode.split_where(name, unicode.is_default_ignorable).join("")
  key(visible).replace("‘", "'").replace("’", "'").replace("ʼ", "'")
}

// Whether a text has only unaccented English letters and spaces.
pub spec fn is_plain(text: Str) -> Bool { text.chars.all(c => c is ' ' | 'A'..='Z' | 'a'..='z') }

// The most accents that are on any one letter.
pub fn tallest_pile(name: Str) -> Size {
  claim if is_plain(name) { result == 0 }

  var tallest: Size = 0, pile: Size = 0
  for c in name.chars {
    pile = if unicode.char_width(c) == 0 { pile + 1 } else { 0 }
    tallest = max(tallest, pile)
  }

  tallest
}

// Says why a name can't be used, or gives none if it can.
pub fn problem(typed: Str, kind: Kind, taken: [Text] = []) -> Text? {
  name = tidy(typed)
  if unicode.name_key(name).is_blank() { return "A name is needed." }
  if name.char_count() > kind.most_letters {
    return "Keep a {kind.name}’s name to {kind.most_letters} letters."
  }

  if tallest_pile(name) > most_accents { return "Keep to {most_accents} accents on one letter." }
  twin = try taken.first_where(other => are_alike(other, name))
  "There’s already a {kind.name} called {twin}."
}

expect tidy("  Show\u{a0}\t Ring ") == "Show Ring"
expect problem(" \u{200b} ", :zone) == "A name is needed."

expect problem("show  RING", :zone, taken: ["Show Ring"])
  == "There’s already a zone called Show Ring."

expect problem("é".repeat(28), :zone) is none
expect problem("é".repeat(29), :zone) == "Keep a zone’s name to 28 letters."
expect problem("a" + "\u{323}".repeat(8) + "e\u{301}", :zone) is none
expect problem("a" + "\u{323}".repeat(9), :zone) == "Keep to 8 accents on one letter."
