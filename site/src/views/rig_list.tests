import test_tabs { css, open_tab }
import ../helpers { chosen, trucks_listed }

with test_tabs

test "the table has every workable rig with its figures, quickest first" {
  tab = open_tab("/")
  expect tab.texts(css(".rig-list td:not(:last-child)")).chunks(5).map(cells => cells.join(" | "))
    == [
      "Terrier, rear end first, heavy dollies | 17 min | 64% | 3 in | 10,460 lb",
      "Camel, rear end first, rear skates, short drag out | 29 min | 105% | 17 in | 16,500 lb",
      "Terrier, rear end first, heavy dollies, rear skates, short drag out | 30 min | 64% | 17 in | 10,460 lb",
      "Mule, rear end first, heavy dollies, rear skates, short drag out | 32 min | 79% | 17 in | 13,860 lb",
    ]
  tab.click("Whole rig")
  expect trucks_listed(tab) == ["Terrier", "Terrier", "Mule", "Camel"]
}

test "the table can follow her choices, down to none" {
  tab = open_tab("/")
  tab.click("Mule light wrecker")
  expect tab.count(css(".rig-name")) == 4
  tab.click("Only those with my choices")
  expect trucks_listed(tab) == ["Mule"]
  tab.type("Trip", "highway")
  expect tab.is_visible("No workable rig has all of your choices.")
}

test "choosing a row makes all six choices" {
  tab = open_tab("/")
  tab.click("Camel flatbed")
  tab.click("Choose Terrier, rear end first, heavy dollies")
  expect chosen(tab) == [
    "Terrier garage wrecker",
    "Rear end",
    "Heavy dollies",
    "No skates",
    "No winching",
    "Leave it aboard",
  ]
  expect tab.is_disabled("Choose Terrier, rear end first, heavy dollies")
}

test "a later page doesn't hide the rigs of a harder job" {
  tab = open_tab("/?job=hatchback.street.84.clear.wide.town&rig=any.any.any.any.any")

  // Three wreckers have five ways to hang it and three to winch it, and the flatbed has six rigs.
  expect tab.is_visible("51 rigs can do this job") and tab.count(css(".rig-name")) == 10
  tab.click("Next page")
  tab.click("The long way home")
  expect tab.texts(css(".rig-name")) == ["Camel, rear end first, four skates, short drag out"]
}
