import test_tabs { css, open_tab }
import ../helpers { chosen, headline }

with test_tabs

test "the headline counts the rigs that are left" {
  tab = open_tab("/")
  expect headline(tab) == "4 rigs can do this job"
  expect tab.texts(css("#verdict p"))
    == ["The quickest is drawn: Terrier, rear end first, heavy dollies. It takes 17 minutes."]
  tab.click("Short drag out")
  expect headline(tab) == "Your choices leave 3 rigs"
  tab.click("No dollies")
  expect headline(tab) == "Your choices leave only one rig" and chosen(tab).size == 2
  tab.click("Choose this rig")
  expect headline(tab) == "This rig works"
  expect chosen(tab) == [
    "Camel flatbed", "Rear end", "No dollies", "Rear skates", "Short drag out", "Leave it aboard",
  ]
}

test "pressing a blocked option draws what would go wrong" {
  tab = open_tab("/")
  tab.click("No winching")
  tab.click("Mule light wrecker")
  expect headline(tab) == "Why not “Mule light wrecker”?"
  expect tab.texts(css("#verdict h3")) == ["Because you chose “No winching”"]
  objection = "The Mule stands 7 ft 8 in, so it needs a roof of 7 ft 10 in. This one is 7 ft."
  expect tab.texts(css("#verdict li")) == ["{objection} Rule 4"]
  expect tab.texts(css(".annotations .problem")) == ["Mind the roof. {objection}"]
  expect tab.attribute(css(".at-scene [data-truck]"), "data-truck") == "mule"
  expect chosen(tab) == ["No winching"]
}

test "the question goes away at her next move" {
  tab = open_tab("/")
  tab.click("Ox heavy wrecker")
  expect tab.texts(css("#verdict button")) == ["Back to my rig"]
  match each("Back to my rig", "Ox heavy wrecker", "Rear tire flat", "escape") {
    "escape" => tab.press("escape")
    button => tab.click(button)
  }

  expect headline(tab) == "4 rigs can do this job" and tab.count(css(".problem")) == 0
}

test "insisting clears just the choices that were named" {
  tab = open_tab("/")
  for option in [
    "Terrier garage wrecker",
    "Rear end",
    "No skates",
    "No winching",
    "Mule light wrecker",
  ] {
    tab.click(option)
  }

  tab.click("Choose it, and clear “No skates” and “No winching”")
  expect chosen(tab) == ["Mule light wrecker", "Rear end"]
}

test "choices that stop working are kept, explained, and mended only when she says" {
  tab = open_tab("/")
  for option in ["Terrier garage wrecker", "No winching"] { tab.click(option) }
  tab.type("Roof height in inches", "81")
  expect headline(tab) == "Your choices don't work in this situation"
  expect tab.texts(css("#verdict h3")) == ["“No winching” is ruled out"]
  expect chosen(tab) == ["Terrier garage wrecker", "No winching"]
  tab.click("Switch to “Short drag out”")
  expect chosen(tab) == ["Terrier garage wrecker", "Short drag out"]
  expect headline(tab) == "Your choices leave only one rig"
}

test "two choices can clash, though each still works alone" {
  tab = open_tab("/")
  for button in ["Light steering", "Mule light wrecker", "No dollies", "Rear tire flat"] {
    tab.click(button)
  }

  expect tab.texts(css("#verdict h3"))
    == ["“Mule light wrecker” and “No dollies” don't go together"]
  expect tab.texts(css("#verdict button"))
    == ["Switch to “Light dollies”", "Switch to “Camel flatbed”", "Switch to “Heavy dollies”"]
  tab.click("No dollies")
  expect tab.count(css(".trouble")) == 0
}

test "a job that beats the fleet says so" {
  tab = open_tab("/")
  for button in ["The heavyweight", "Ox heavy wrecker", "Front wheel off"] { tab.click(button) }
  expect headline(tab) == "No rig in this fleet can do the job"
  expect tab.has_text(
    css("#verdict"),
    "The Camel would carry 7,600\u{a0}lb, and is rated for 7,000\u{a0}lb.",
  )
  expect tab.texts(css(".blocked[aria-pressed=true] b")) == ["Ox heavy wrecker"]
  expect tab.count(css(".option.blocked")) == 19
}

test "the obvious attempt is answered first, and then each way around it" {
  tab = open_tab("/")
  tab.click("Light dollies")
  expect tab.texts(css(".annotations .problem b")) == ["Stay within the dollies."]
  expect tab.texts(css("#verdict li")) == [
    "Terrier garage wrecker + Rear end? The front axle weighs 2,200 lb, and light dollies are "
      + "rated for 2,000 lb. Rule 18",
    "Front end + No winching? The truck can't get at the wagon's front unless the wagon is "
      + "turned. Rule 1",
    "Front end + Drag and turn? The lane leaves no room to turn the wagon. Rule 5",
    "Camel flatbed + Short drag out? Dollies can't be chained down on a flatbed's deck. Rule 11",
  ]
  tab.click("Back to my rig")
  expect tab.is_focused("Light dollies")
}

test "a vehicle that's seized at each end by a different fault is told to use four skates" {
  tab = open_tab("/")
  for button in ["Stuck in Park", "Short drag out", "No skates"] { tab.click(button) }
  expect tab.texts(css("#verdict li")) == [
    "With its parking brake stuck and its shifter stuck in Park, the wagon needs four skates to be "
      + "winched. Rule 8",
  ]
}

test "two attempts at the rear end are told apart by their dollies" {
  tab = open_tab("/")
  for button in ["Over the edge", "Choose this rig", "The wrong end"] { tab.click(button) }
  clash = "“Terrier garage wrecker” and “Short drag out” don't go together"
  at = tab.texts(css("#verdict h3")).find(clash) else panic("they clash")
  expect tab.texts(css(".cases > :nth-child({at + 1}) li")) == [
    "Front end? The truck can't get at the hatchback's front unless the hatchback is turned. Rule 1",
    "Rear end + Light dollies? Dolly wheels would overheat on the highway. Rule 19",
    "Rear end + No dollies? The front wheels are driven, and rolling them would ruin the "
      + "drivetrain. Rule 16",
  ]
}

test "the first reason says that dollies are being tried" {
  tab = open_tab("/")
  for button in ["The long way home", "Mule light wrecker"] { tab.click(button) }
  expect tab.texts(css("#verdict li"))[0]
    == "Heavy dollies? Dolly wheels would overheat on the highway. Rule 19"
}
