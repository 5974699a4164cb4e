import test_tabs { css, open_tab }

with test_tabs

const terrier = "Terrier, rear end first, heavy dollies"
const camel = "Camel, rear end first, rear skates, short drag out"

test "two rigs line up, each with its own figures and drawing" {
  tab = open_tab("/")
  tab.click("Compare {camel}")
  tab.click("Compare {terrier}")
  expect tab.texts(css(".rival dd")).chunks(9).map(cells => cells.join(" | ")) == [
    "Rear end | No dollies | Rear skates | Short drag out | Leave it aboard | 29 min | 17 in | 16,500 lb | 105%",
    "Rear end | Heavy dollies | No skates | No winching | Leave it aboard | 17 min | 3 in | 10,460 lb | 64%",
  ]
  expect tab.texts(css(".rival:last-child mark"))
    == ["Terrier garage wrecker", "Heavy dollies", "No skates", "No winching"]
  expect tab.texts(css(".rival:first-child .weight")) == ["6,754 lb", "9,746 lb"]
  expect tab.count(css(".option[aria-pressed=true]")) == 0
}

test "a rig leaves by its tick or by its card" {
  tab = open_tab("/")
  tab.click("Compare each truck's quickest rig")
  expect tab.count(css(".rival")) == 3 and tab.is_checked("Compare {camel}")
  tab.click("Compare {terrier}")
  tab.click("Remove {camel}")
  tab.reload()
  expect tab.texts(css(".rival h3")) == ["Mule light wrecker"]
  expect not tab.is_checked("Compare {camel}")
}

test "a compared rig that stops working says why, and can't be chosen" {
  tab = open_tab("/")
  tab.click("Compare {terrier}")
  expect tab.is_visible("Choose {terrier}")
  tab.type("Trip", "highway")
  expect tab.texts(css(".objections"))
    == ["This no longer works. Dolly wheels would overheat on the highway."]
  expect not tab.is_visible("Choose {terrier}")
}

test "a card says by how much its rig would hit the roof" {
  tab = open_tab("/")
  tab.click("Compare {terrier}")
  tab.type("Roof height in inches", "78")
  expect tab.texts(css(".rival dd")).has("3 in too tall")
}

test "rigs that differ only in their truck have that marked" {
  tab = open_tab("/")
  for truck in ["Terrier", "Mule"] {
    tab.click("Compare {truck}, rear end first, heavy dollies, rear skates, short drag out")
  }

  expect tab.texts(css(".rival mark")) == ["Terrier garage wrecker", "Mule light wrecker"]
}
