// Whole lessons in which trucks are out on calls, with figures that were worked out by hand.
import test_tabs { css, open_tab }
import ./helpers { caption, chosen, headline, open_with, rules_cited, said, trucks_listed, weights }

with test_tabs

test "with the Mule out, the Ox takes the minivan, and then the pickup" {
  tab = open_with(["Light steering"])
  expect headline(tab) == "11 rigs can do this job"
  tab.click("Mule")
  expect caption(tab, "Mule light wrecker") == "Out on a call"
  expect said(tab, ".story").ends_with(" The Mule is out on a call.")
  expect headline(tab) == "7 rigs can do this job"
  expect trucks_listed(tab).size == 7 and not trucks_listed(tab).has("Mule")
  expect said(tab, "#verdict p")
    == "The quickest is drawn: Ox, front end first, short drag out. It takes 24 minutes."
  expect weights(tab) == [6857, 13_293, 2000]
  tab.click("Mule light wrecker")
  expect said(tab, "#verdict li") == "The Mule is out on a call. Rule 21" and chosen(tab) == []
  expect said(tab, ".annotations .problem") == "Send a truck that's in. The Mule is out on a call."

  tab.click("The heavyweight")
  expect said(tab, ".puzzles [aria-pressed=true]") == "The heavyweight" and tab.is_checked("Mule")
  expect trucks_listed(tab) == List.filled(6, "Ox")
  expect said(tab, "#verdict p")
    == "The quickest is drawn: Ox, rear end first. It takes 14 minutes."
  expect weights(tab) == [6568, 14_132, 4500]
  tab.click("Mule")
  expect headline(tab) == "9 rigs can do this job"
  expect said(tab, "#verdict p")
    == "The quickest is drawn: Mule, rear end first. It takes 8 minutes."
}

test "with the Terrier out, only the Mule and the Camel line up over the edge" {
  tab = open_with(["Over the edge"])
  expect trucks_listed(tab).size == 5
  tab.click("Terrier")
  expect headline(tab) == "3 rigs can do this job"
  expect said(tab, "#verdict p")
    == "The quickest is drawn: Mule, rear end first, light dollies, short drag out. "
      + "It takes 25 minutes."
  expect weights(tab) == [3692, 7758, 1840]
  tab.click("Compare each truck's quickest rig")
  expect tab.texts(css(".rival h3")) == ["Mule light wrecker", "Camel flatbed"]
}

test "a truck that goes out stays chosen and compared, and says why it won't do" {
  rig = "Terrier, rear end first, heavy dollies"
  tab = open_with(["Terrier garage wrecker", "Rear end", "Compare {rig}", "Terrier"])
  expect chosen(tab) == ["Terrier garage wrecker", "Rear end"]
  expect tab.texts(css(".blocked[aria-pressed=true] small")) == ["Out on a call"]
  expect said(tab, "#verdict li") == "The Terrier is out on a call. Rule 21"
  expect tab.texts(css("#verdict button"))
    == ["Switch to “Camel flatbed”", "Switch to “Mule light wrecker”"]
  expect said(tab, ".objections") == "This no longer works. The Terrier is out on a call."
  expect tab.count(css(".rival footer button")) == 0

  tab.visit("{tab.address()}&sheet=terrier.rear.heavy.without.without")
  expect tab.count(css(".sheet")) == 0
  tab.click("Terrier")
  expect headline(tab) == "Your choices leave 2 rigs"
}

test "an option that only the missing truck could use blames that, and others don't" {
  tab = open_with(["Terrier"])
  expect caption(tab, "No winching") == "Ruled out by the Terrier being out"
  expect caption(tab, "Light dollies") == "Ruled out by the weight"
  tab.click("No winching")
  expect tab.texts(css("#verdict li")) == [
    "Mule light wrecker? The Mule stands 7 ft 8 in, so it needs a roof of 7 ft 10 in. "
      + "This one is 7 ft. Rule 4",
    "Terrier garage wrecker? The Terrier is out on a call. Rule 21",
  ]
}

test "being out is a truck's one reason, though the diagram marks what else would go wrong" {
  tab = open_with(["Ox", "Ox heavy wrecker"])
  expect tab.texts(css("#verdict li")) == ["The Ox is out on a call. Rule 21"]
  expect tab.texts(css(".annotations .problem"))
    == ["Fit the lane. The Ox is too wide for the lane. The Ox is out on a call."]
}

test "with the one truck that could do the job out, no other caption singles out a cause" {
  tab = open_with(["The long way home", "Camel"])
  expect headline(tab) == "No truck that's in can do the job"
  expect tab.texts(css("#verdict li"))[0] == "Camel flatbed? The Camel is out on a call. Rule 21"
  expect rules_cited(tab) == [21, 19, 16]
  expect caption(tab, "Camel flatbed") == "Out on a call"
  expect tab.texts(css(".option small")).count(it => it == "Ruled out by the whole situation") == 18
}

test "with every truck out, the page doesn't say that the job is beyond the fleet, unless it is" {
  tab = open_with(["The heavyweight", "Terrier", "Mule", "Ox", "Camel"])
  expect headline(tab) == "No truck that's in can do the job"
  expect said(tab, "#verdict li") == "The Terrier, Mule, Ox and Camel are out on calls. Rule 21"
  expect said(tab, "#verdict p")
    .starts_with("The right answer is to wait for a truck, or call for help. The drawing")
  expect tab.texts(css(".option.blocked small"))[..4] == List.filled(4, "Out on a call")
  expect trucks_listed(tab) == [] and tab.count(css("#verdict button, .invitation button")) == 0

  tab.click("Front wheel off")
  expect headline(tab) == "No rig in this fleet can do the job"
  expect said(tab, "#verdict p").starts_with("The right answer is to call for help. The drawing")
}

test "the page and the sheet say of each truck that's out just that it's out" {
  tab = open_tab("/")
  expect caption(tab, "Ox heavy wrecker") == "Ruled out by the narrow lane"
  for truck in ["Mule", "Ox"] { tab.click(truck) }
  expect headline(tab) == "3 rigs can do this job"
  expect caption(tab, "Ox heavy wrecker") == "Out on a call"
  tab.click("Ox heavy wrecker")
  expect said(tab, "#verdict li") == "The Mule and Ox are out on calls. Rule 21"

  for button in ["Back to my rig", "Teaching sheet"] { tab.click(button) }
  expect said(tab, ".sheet h2") == "The wagon and the Terrier garage wrecker"
  expect said(tab, ".sheet-story").ends_with("across town. The Mule and Ox are out on calls.")
  expect tab.texts(css(".others li"))[0] == "Mule light wrecker or Ox heavy wrecker? Out on a call."
  tab.click("Close")
  expect tab.is_checked("Mule") and tab.is_checked("Ox")
}

test "a sheet says not today of an option that only a missing truck could use" {
  tab = open_with(["Terrier", "Mule", "Teaching sheet"])
  lines = tab.texts(css(".others li"))
  expect lines.has("No skates or No winching? Not today. It needs the Terrier, which is out.")
  expect lines.has("Heavy dollies? Not today. It needs the Terrier or Mule, which are out.")
}
