import test_tabs { BrowserTab, css, open_tab }
import ../helpers { caption, chosen, terrier_choices }

with test_tabs

fn available(tab: BrowserTab) -> List<Text> { tab.texts(css(".option:not(.blocked) b")) }

test "each choice narrows the others, and a second press takes it back" {
  tab = open_tab("/")
  at_first = available(tab)
  expect at_first == [
    "Terrier garage wrecker", "Mule light wrecker", "Camel flatbed", "Rear end", "No dollies",
    "Heavy dollies", "No skates", "Rear skates", "No winching", "Short drag out", "Leave it aboard",
  ]
  tab.click("No dollies")
  expect available(tab) == [
    "Camel flatbed", "Rear end", "No dollies", "Heavy dollies", "Rear skates", "Short drag out",
    "Leave it aboard",
  ]
  tab.click("No dollies")
  expect available(tab) == at_first and chosen(tab) == []
}

test "a blocked option names what's responsible, and can't be chosen" {
  tab = open_tab("/")
  expect caption(tab, "Mule light wrecker") == "7 ft 8 in tall, carries 4,000 lb"
  for option in ["No winching", "Rear end", "No skates", "Mule light wrecker"] { tab.click(option) }
  expect chosen(tab) == ["Rear end", "No skates", "No winching"]
  expect caption(tab, "Mule light wrecker") == "Ruled out by “No skates” and “No winching”"
  expect caption(tab, "Ox heavy wrecker") == "Ruled out by the narrow lane"
  expect caption(tab, "Front end") == "Ruled out by nose-in parking"
  expect caption(tab, "Light dollies") == "Ruled out by the weight"
  tab.click("Clear choices")
  expect chosen(tab) == [] and tab.is_disabled("Clear choices")
}

test "no change of situation swaps the equipment" {
  tab = open_tab("/")
  for option in terrier_choices { tab.click(option) }
  tab.type("Roof height in inches", "81")
  expect tab.texts(css(".blocked[aria-pressed=true] b")) == ["No skates", "No winching"]
  for (field, setting) in [("Vehicle", "pickup"), ("Where", "bank"), ("Trip", "highway")] {
    tab.type(field, setting)
    expect chosen(tab) == terrier_choices
  }

  for button in ["Front wheel off", "The wrong end", "The low garage"] {
    tab.click(button)
    expect chosen(tab) == terrier_choices
  }

  expect tab.count(css(".blocked[aria-pressed=true]")) == 0
}

test "skates aren't blamed on the roof when no rig could do the job under any roof" {
  tab = open_tab("/?job=pickup.garage.78.nose_out.narrow.town.brake&rig=any.any.any.any.any")
  expect caption(tab, "No skates") == "Ruled out by the whole situation"
}
