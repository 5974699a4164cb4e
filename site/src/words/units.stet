// Joins a figure's words with no-break spaces, so that it's never split between lines.
pub fn unbroken(figure: Str) -> Text { figure.replace(" ", "\u{a0}") }

pub fn pounds(weight: Int) -> Text { unbroken("{weight.with_commas()} lb") }

pub fn inches(length: Int) -> Text { unbroken("{length} in") }

pub fn feet(length: Int) -> Text {
  unbroken(if length % 12 == 0 { "{length / 12} ft" } else { "{length / 12} ft {length % 12} in" })
}

pub fn minutes(time: Int) -> Text { unbroken(time.with_noun("minute", "minutes")) }

pub fn short_minutes(time: Int) -> Text { unbroken("{time} min") }

// The gap under a roof, if there is a roof.
pub fn clearance(spare: Int?) -> Text {
  gap = spare else return "Open sky"
  if gap < 0 { "{inches(-gap)} too tall" } else { inches(gap) }
}

// Joins items as a sentence does: "a, b and c".
pub fn listed(items: [Text], last_word: Str = "and") -> Text {
  if items.size <= 1 { return items.join("") }
  last = items.size - 1
  "{items[..last].join(", ")} {last_word} {items[last]}"
}

// For a sentence that becomes part of another. It has to start with a plain letter.
pub fn as_clause(sentence: Str) -> Text { sentence[..1].lower_ascii() + sentence[1..] }

expect pounds(10_460) == "10,460\u{a0}lb"
expect feet(94) == "7\u{a0}ft\u{a0}10\u{a0}in" and feet(84) == "7\u{a0}ft"
expect listed(["a"]) == "a" and listed(["a", "b", "c"]) == "a, b and c"
