// Whole lessons about cargo, with figures that were worked out by hand.
import test_tabs { css, open_tab }
import ./helpers {
  aboard, caption, chosen, figures, headline, is_blocked, open_with, rows, rules_cited, said,
  set_load, terrier_choices, unload, weights,
}
import ./towing/puzzles { Puzzle }

with test_tabs

const by_the_situation = "The situation rules it out, whatever else you choose"

test "50 lb more in the trunk is too much for the Terrier, until it's unloaded" {
  tab = open_with(terrier_choices + [aboard])
  set_load(tab, 700, "trunk")
  expect headline(tab) == "This rig works"
  expect figures(tab, ".wheels .sum") == [1502, 7298, 2360, 11_160]

  set_load(tab, 750, "trunk")
  expect chosen(tab) == terrier_choices + [aboard]
  expect rules_cited(tab).has(15) and weights(tab)[0] == 1471
  expect tab.texts(css(".annotations .problem b")) == ["Keep weight on the steering."]

  tab.click(unload)
  expect headline(tab) == "This rig works" and weights(tab) == [1939, 6911, 2360]
  expect said(tab, "#verdict p")
    == "Terrier, rear end first, heavy dollies, cargo unloaded. It takes 32 minutes."

  set_load(tab, 0, "trunk")
  expect chosen(tab) == terrier_choices + [unload]
  expect tab.texts(css(".blocked[aria-pressed=true] b")) == [unload] and rules_cited(tab) == [20]
  tab.click("Switch to “{aboard}”")
  expect chosen(tab) == terrier_choices + [aboard]
}

test "600 lb on the hitch lightens the wagon's front enough for light dollies" {
  tab = open_tab("/")
  expect is_blocked(tab, "Light dollies")
  set_load(tab, 600, "hitch")
  expect headline(tab) == "7 rigs can do this job"
  expect not is_blocked(tab, "Light dollies")
  expect caption(tab, "Rear end") == "2,523 lb on this axle, laden"
  expect said(tab, "#verdict p")
    == "The quickest is drawn: Mule, rear end first, light dollies, rear skates, short drag out, "
      + "cargo aboard. It takes 28 minutes."
  expect weights(tab) == [3212, 9111, 2067]

  for option in ["Terrier garage wrecker", aboard] { tab.click(option) }
  expect tab.texts(css("#verdict h3")) == ["Because you chose “Terrier garage wrecker”"]
  tab.click(unload)
  expect caption(tab, "Rear end") == "1,700 lb on this axle, unloaded"
}

test "a taller box leaves a drag, and then only unloading" {
  tab = open_tab("/")
  tab.type("Roof box in inches", "1")
  expect rows(tab)[0] == "Terrier, rear end first, heavy dollies, cargo aboard | 17 min | 2 in"

  tab.type("Roof box in inches", "2")
  expect rows(tab)[0] == "Terrier, rear end first, heavy dollies, cargo unloaded | 22 min | 3 in"

  tab.type("Roof box in inches", "15")
  left_aboard = rows(tab).filter(row => row.contains("cargo aboard"))
  expect left_aboard.size == 3
  expect left_aboard.all(row => row.contains("short drag out") and row.ends_with("| 2 in"))

  height = each("16", "24")
  tab.type("Roof box in inches", height)
  expect headline(tab) == "4 rigs can do this job"
  tab.click(aboard)
  expect tab.texts(css("#verdict h3")) == [by_the_situation]
  expect tab.value("Roof box in inches") == height
}

test "450 lb on the hitch lets the Terrier lift the minivan's front, and 400 doesn't" {
  tab = open_with(["Light steering"])
  set_load(tab, 400, "hitch")
  for option in ["Front end", aboard, "Terrier garage wrecker"] { tab.click(option) }
  expect weights(tab)[0] == 1492

  // Each choice is enough, since the front is heavier unloaded, and the rear is too heavy laden.
  expect tab.texts(css("#verdict h3")).sorted()
    == ["Because you chose “Front end”", "Because you chose “{aboard}”"]
  expect rules_cited(tab) == [15, 15]

  tab.click("Clear choices")
  set_load(tab, 450, "hitch")
  expect rows(tab)[0].starts_with("Terrier, front end first, cargo aboard | 6 min")
  expect weights(tab) == [1502, 7298, 2600]
}

test "100 lb in the trunk comes up the bank with the coupe, and leaves its front axle alone" {
  tab = open_with(["Over the edge"])
  set_load(tab, 100, "trunk")
  expect headline(tab) == "10 rigs can do this job"
  expect said(tab, "#verdict p")
    == "The quickest is drawn: Terrier, rear end first, light dollies, short drag out, cargo aboard. "
      + "It takes 23 minutes."
  expect weights(tab) == [1908, 6242, 1840]
  shown = tab.texts(css(".annotations li"))
  expect shown.has("The load comes too. The winch bears all 3,500 lb.")
  expect shown.has(
    "100 lb in the trunk. The front axle stays at 1,750 lb, and the rear rises to 1,750 lb."
  )
  expect shown.has(
    "The dollies do the rolling. The front wheels aren't fit to trail, so they ride still."
  )
}

test "down a bank, the winch bears the load even if it's to be unloaded" {
  tab = open_with(["Over the edge"])
  set_load(tab, 100, "trunk")
  expect not is_blocked(tab, "Terrier garage wrecker")

  set_load(tab, 150, "trunk")
  for option in [each(aboard, unload), "Terrier garage wrecker"] { tab.click(option) }
  expect tab.texts(css("#verdict h3")) == [by_the_situation] and rules_cited(tab) == [7]
  expect said(tab, "#verdict li").contains("a pull of 3,550 lb")
}

test "rigs that differ only in unloading are compared, even once the cargo has gone" {
  tab = open_tab("/")
  set_load(tab, 50, "cabin")
  name = "Terrier, rear end first, heavy dollies"
  for handling in ["aboard", "unloaded"] { tab.click("Compare {name}, cargo {handling}") }
  expect tab.texts(css(".rival mark")) == [aboard, unload]

  set_load(tab, 0, "cabin")
  expect tab.texts(css(".objections"))
    == ["This no longer works. The wagon has no cargo, so there's nothing to unload."]
  tab.click("Remove {name}, cargo unloaded")
  expect tab.attribute(css(".rival"), "aria-label") == name
}

test "the weekend load goes quickest on the Camel, and on the Terrier only if it's unloaded" {
  tab = open_with(["The weekend load"])
  expect said(tab, ".story")
    == "A front-wheel-drive minivan sits nose-in under a garage roof of 8 ft with a dead engine. "
      + "It weighs 4,550 lb empty, the lane is narrow, and the shop is across town. "
      + "It carries 600 lb in the trunk and a roof box 10 in tall."
  expect headline(tab) == "7 rigs can do this job"
  expect rows(tab)[0] == "Camel, rear end first, short drag out, cargo aboard | 26 min | 16 in"
  expect weights(tab) == [6904, 10_846]
  tab.click("Teaching sheet")
  expect tab.texts(css(".sheet dd"))[5..] == [aboard, "26 min"]
  expect tab.texts(css(".others li")).has("{unload}? That works too, in 43 minutes.")

  for button in ["Close", "Terrier garage wrecker"] { tab.click(button) }
  expect rows(tab).first_where(row => row.starts_with("Terrier"))
    == "Terrier, rear end first, heavy dollies, cargo unloaded | 34 min | 11 in"
  expect weights(tab) == [1752, 7248, 2710]
  tab.click("Teaching sheet")
  expect tab.texts(css(".others li")).last()
    == "{aboard}? Because of the box, the raised minivan stands 7 ft 11 in until the dollies go on, "
      + "so it needs a roof of 8 ft 1 in. This one is 8 ft. "
      + "It works with “Mule light wrecker” and “Short drag out”."

  for button in ["Close", "The low garage"] { tab.click(button) }
  expect tab.value("Load in pounds") == "0" and tab.value("Roof box in inches") == "0"
  expect tab.count(css(".cargo")) == 0 and chosen(tab) == ["Terrier garage wrecker"]
}

test "a sheet mentions cargo just when there is some" {
  puzzle = Puzzle.all[each(0..Puzzle.all.size)]
  tab = open_with([puzzle.label])
  tab.type("Load's place", "hitch")
  tab.click("Teaching sheet")
  sheet = said(tab, ".sheet").lower_ascii()
  for word in ["cargo", "unload", "leave it aboard", "box", "hitch", "carries"] {
    expect sheet.contains(word) == (puzzle == :weekend)
  }
}
