pub fn pounds(weight: Int) -> Text { "{weight.with_commas()} lb" }

pub fn feet(inches: Int) -> Text {
  if inches % 12 == 0 { "{inches / 12} ft" } else { "{inches / 12} ft {inches % 12} in" }
}

// The gap under a roof, if there is a roof.
pub fn clearance(spare: Int?) -> Text {
  inches = spare else return "Open sky"
  if inches < 0 { "{-inches} in too tall" } else { "{inches} in" }
}

// Joins items as a sentence does: "a, b and c".
pub fn listed(items: [Text]) -> Text {
  if items.size <= 1 { return items.join("") }
  last = items.size - 1
  "{items[..last].join(", ")} and {items[last]}"
}

expect pounds(10_460) == "10,460 lb" and feet(94) == "7 ft 10 in" and feet(84) == "7 ft"
expect listed(["a"]) == "a" and listed(["a", "b", "c"]) == "a, b and c"
