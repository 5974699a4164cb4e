import random
import test_tabs { css, open_tab }
import ../helpers {
  aboard, as_read, headline, is_blocked, no_choices, open_with, rows, rules_cited, said,
  terrier_choices,
}
import ../session { Session, one_of, some_cargo, some_situation }
import ../towing/cargo { Cargo }
import ../towing/picks { Choice, all_options }
import ../towing/plan { Plan }
import ../towing/situation { Fault }

with test_tabs

test "a box that's too tall for a drag gives the roof that a drag needs, and that roof will do" {
  (box, height, roof, roof_inches) =
    each((24, "7 ft 7 in", "7 ft 9 in", 93), (16, "6 ft 11 in", "7 ft 1 in", 85))

  // She presses it once it's ruled out, or else has chosen it, and sees it turn red.
  is_chosen = each(false, true)
  tab = open_with(if is_chosen { terrier_choices + [aboard] } else { [] })
  tab.type("Roof box in inches", "{box}")
  if not is_chosen { tab.click(aboard) }
  advice = "the wagon, dragged on its skates, stands {height} and needs a roof of {roof}. Rule 4"
  expect tab.texts(css("#verdict li")).count(it => it.ends_with(advice)) == 1

  tab.type("Roof height in inches", "{roof_inches - 1}")
  expect rows(tab).count(row => row.contains("cargo aboard")) == 0
  tab.type("Roof height in inches", "{roof_inches}")
  expect rows(tab).count(row => row.contains("cargo aboard")) == 3
  expect not said(tab, "#verdict").contains("dragged on")
}

test "a drag's height has no skates in it if the wheels roll, and isn't given if a drag would fit" {
  tab = open_with(["Parking brake stuck"])
  tab.type("Roof box in inches", "24")
  tab.click(aboard)
  expect tab.texts(css("#verdict li")) == [
    "Terrier garage wrecker + Rear end + Heavy dollies + No winching? Because of the box, the "
      + "raised wagon stands 8 ft 9 in until the dollies go on, so it needs a roof of 8 ft 11 in. "
      + "This one is 7 ft. The box is too tall for a drag as well: the wagon, dragged on its own "
      + "wheels, stands 7 ft 6 in and needs a roof of 7 ft 8 in. Rule 4",
  ]

  tab.type("Roof box in inches", "16")
  for option in ["No winching", aboard] { tab.click(option) }
  expect rules_cited(tab) == [4] and not said(tab, "#verdict").contains("dragged on")
}

test "a box that's too tall for a drag is given, even if the load would rule it out anyway" {
  is_chosen = each(false, true)
  tab = open_tab(
    "/?job=pickup.garage.94.clear.narrow.highway.brake.park&cargo=950.trunk.24"
      + "&rig=any.any.any.any.any{if is_chosen { ".aboard" } else { "" }}"
  )

  if not is_chosen { tab.click(aboard) }
  advice = "the pickup, dragged on its skates, stands 8 ft 4 in and needs a roof of 8 ft 6 in."
  expect tab.texts(css("#verdict li")).count(it => it.contains(advice)) == 1
  expect rows(tab).size == 2 and rows(tab).all(row => row.contains("cargo unloaded"))

  tab.type("Roof height in inches", "102")
  if not is_chosen { tab.click(aboard) }
  expect is_blocked(tab, aboard) and not said(tab, "#verdict").contains("dragged on")
  expect said(tab, "#verdict li").contains("the Mule would carry 4,050 lb, and is rated for 4,000")
  expect rows(tab).size == 2 and rows(tab).all(row => row.contains("cargo unloaded"))
}

test "the box has a line to itself, with no rule, after a reason that's about a drag" {
  tab = open_tab(
    "/?job=minivan.garage.84.nose_in.narrow.town.brake&cargo=0.cabin.24&out=terrier&{no_choices}"
  )
  tab.click(aboard)
  expect tab.texts(css("#verdict li")) == [
    "Rear skates + Short drag out? Because of the box, the minivan stands 7 ft 11 in, so it needs "
      + "a roof of 8 ft 1 in. This one is 7 ft. Rule 4",
    "The box is too tall even for a drag: the minivan, dragged on its skates, stands 7 ft 11 in "
      + "and needs a roof of 8 ft 1 in.",
  ]
}

test "the roof that a drag needs is given even when the box leaves no rig at all" {
  // The Terrier can take this minivan only with the load aboard, to lighten its front.
  job = "minivan.garage.88.nose_out.narrow.town&cargo=450.hitch.24&out=mule.ox.camel"
  tab = open_tab("/?job={job}&rig=any.any.any.any.any.aboard")
  expect headline(tab) == "No truck that's in can do the job"
  expect said(tab, "#verdict ul").contains("wheels, stands 7 ft 10 in and needs a roof of 8 ft.")
  tab.type("Roof height in inches", "96")
  expect said(tab, "#verdict p").contains("Terrier, front end first, short drag out, cargo aboard.")
}

test "leaving a box aboard gives a drag's height and roof, just when it's too tall even for that" {
  set_time_limit(120s)
  var dice = random.new(each(0..24))
  var situation = Situation { ..some_situation(edit dice), place: :garage }
  situation.cargo = Cargo { ..some_cargo(edit dice), box: if dice.below(2) == 0 { 24 } else { 22 } }

  // Skates add an inch, and a roof has to leave two.
  is_seized = [Fault.brake, Fault.park, Fault.wheel].any(fault => situation.has(fault))
  height = situation.vehicle.body().height + situation.cargo.box + if is_seized { 1 } else { 0 }
  situation.roof = max(78, height + 2 - one_of(edit dice, [0, 1, 1, 6]))
  advice = "the {situation.vehicle.noun}, dragged on its "
    + "{if is_seized { "skates" } else { "own wheels" }}, "
    + "stands {feet(height)} and needs a roof of {feet(height + 2)}."

  // She presses it, or else has chosen it, along with something else.
  option = Choice.handling(:aboard)
  other = Picks {}.plus(one_of(edit dice, all_options())).without(:handling)
  is_chosen = each(false, true)
  picks = if is_chosen { other.plus(option) } else { other }
  var session = Session(Plan { situation, picks })
  if not is_chosen { session.press(option) }
  items = session.tab.texts(css("#verdict li"))
  expect items.count(it => it.contains(as_read(advice)))
    == if situation.roof < height + 2 { 1 } else { 0 }
}
