// Links, as she opens them. How their parts are read and written is tested in link.stet.
import random
import test_tabs { BrowserTab, css, open_tab, role }
import ./helpers {
  chosen, headline, low_garage, no_choices, open_with, said, terrier_choices, trucks_listed,
}
import ./readback { address_of, expect_diagram, expect_lists, expect_page }
import ./session { Session, one_of, some_situation }
import ./towing/picks { all_options }
import ./towing/rig { all_rigs }
import ./towing/survey { Survey }
import ./words/names { title_of }

with test_tabs

const heavyweight = "job=pickup.street.84.clear.wide.town.flat"

// Links that open.

test "a tick is in the address, and Back undoes it" {
  tab = open_with(["The weekend load", "Terrier"])
  for each_tab in [tab, open_tab(tab.address())] {
    expect each_tab.is_checked("Terrier") and trucks_listed(each_tab).size == 5
  }

  tab.back()
  expect not tab.is_checked("Terrier") and trucks_listed(tab).size == 7
}

test "a link from before there was cargo leaves the sixth row open, and the cargo aboard" {
  terrier = "terrier.rear.heavy.without.without"
  tab = open_tab(
    "/?{low_garage}&rig={terrier}&compare={terrier}-camel.rear.without.rear.drag&sheet={terrier}"
  )
  expect said(tab, ".sheet h2") == "The wagon and the Terrier garage wrecker"
  tab.click("Close")
  expect chosen(tab) == terrier_choices
  expect tab.texts(css(".rival dd")).count(cell => cell == "Leave it aboard") == 2
}

test "an older link has every truck in, and one with a Yak out is refused whole" {
  older = "/?job=minivan.garage.96.nose_in.narrow.town&cargo=600.trunk.10&rig=any.any.any.any.any"
  ticks = each("", "&out=yak", "&out=Yak", "&out=mule.yak")
  tab = open_tab("{older}&compare={ticks}")
  expect tab.count(role(:alert)) == if ticks == "" { 0 } else { 1 }
  expect said(tab, ".puzzles [aria-pressed=true]")
    == if ticks == "" { "The weekend load" } else { "The low garage" }
  for truck in ["Terrier", "Mule", "Ox", "Camel"] { expect not tab.is_checked(truck) }
}

test "where a link gives the same part twice, the first counts and the rest is ignored" {
  rest = each("out=ox&{low_garage}&rig=camel.any.any.any.any", "out=yak&job=&rig=x")
  tab = open_tab("/?{heavyweight}&out=mule&{no_choices}&{rest}")
  expect tab.value("Vehicle") == "pickup" and tab.is_checked("Mule") and not tab.is_checked("Ox")
  expect tab.count(css(".alert, .option[aria-pressed=true]")) == 0
}

// Links that are refused.

test "a damaged link says so, and shows the first puzzle" {
  tab = open_tab("/?job=zeppelin")
  expect tab.has_text(role(:alert), "That link couldn't be read")
  expect tab.has_text(css(".story"), "all-wheel-drive wagon")
  tab.click("Light steering")
  expect tab.count(role(:alert)) == 0
}

test "a damaged link to a sheet doesn't open a sheet for another situation" {
  rig = "terrier.rear.heavy.without.without"
  tab = open_tab("/?job=hatchback.streeet.84.clear.wide.town&rig={rig}&sheet={rig}")
  expect tab.count(css(".sheet")) == 0
}

test "a link that has lost its situation says so" {
  tab = open_tab("/?rig=mule.any.any.any.any")
  expect tab.count(role(:alert)) == 1
}

test "a link is shown whole or refused whole, whichever part of it is damaged" {
  // This rig works in the first puzzle too, so a part that got through would show there.
  rig = "terrier.rear.heavy.without.without"
  job = "job=hatchback.street.84.clear.wide.town"
  whole: List<Text> = [job, "cargo=50.trunk.1", "rig={rig}", "compare={rig}", "sheet={rig}"]
  var parts = whole.map(part => if each(true, false) { part } else { "{part}x" })
  if each(false, true) { _ = parts.remove(0) }
  tab = open_tab("/?{parts.join("&")}")
  shown = [".alert", ".option[aria-pressed=true]", ".rival", ".sheet"].map(it => tab.count(css(it)))
  expect shown == if parts == whole { [0, 5, 1, 1] } else { [1, 0, 0, 0] }
}

test "a link with a load of 1,250 lb or of 75 lb is refused" {
  load = each(1200, 1250, 75)
  job = "hatchback.street.84.clear.wide.town"
  tab = open_tab("/?job={job}&cargo={load}.trunk.0&rig=mule.any.any.any.any")
  expect tab.count(role(:alert)) == if load == 1200 { 0 } else { 1 }
  expect tab.value("Load in pounds") == if load == 1200 { "1200" } else { "0" }
  expect tab.value("Vehicle") == if load == 1200 { "hatchback" } else { "wagon" }
}

test "after a refused link, the sheet is that of The low garage, and closing it stays there" {
  query = each(
    "job=hatchback.street.84.clear.wide.town&{no_choices}&sheet=mule.front.without.without.withou",
    "{heavyweight}&{no_choices}&sheet=mule.rear",
    "job=minivan.garage.96.nose_in.narrow.town&cargo=600.trunk.10&out=yak&{no_choices}&compare=",
    "{low_garage}&cargo=&out=&{no_choices}&compare=.",
  )

  tab = open_tab("/?{query}")
  expect tab.has_text(role(:alert), "That link couldn't be read")
  tab.click("Teaching sheet")
  expect said(tab, ".sheet h2") == "The wagon and the Terrier garage wrecker"
  expect tab.texts(css(".sheet dd"))
    == ["Terrier garage wrecker", "Rear end", "Heavy dollies", "No skates", "No winching", "17 min"]
  expect tab.texts(css(".sheet .weight")) == ["1,939 lb", "6,161 lb", "2,360 lb"]

  tab.click("Close")
  expect tab.attribute(role(:button, "The low garage"), "aria-pressed") == "true"
  expect headline(tab) == "4 rigs can do this job" and tab.count(role(:alert)) == 0
}

fn lesson_on_screen(tab: BrowserTab) -> List<Text> {
  tab.texts(css(".story, .option[aria-pressed=true], #verdict, .rival h3"))
}

test "whatever the link, a sheet is for what's on the screen, and closing it changes nothing" {
  set_time_limit(120s)
  camel = "camel.rear.without.without.drag"
  var parts: List<Text> = if each(true, false) {
    [low_garage, "cargo=", "out=", no_choices, "compare="]
  } else {
    [
      "job=minivan.street.84.clear.wide.town",
      "cargo=50.trunk.1",
      "out=mule",
      "rig=ox.any.any.any.any",
      "compare={camel}",
    ]
  }

  // Each part is damaged in turn. Then come a damaged sheet, one that can't work, and a stray part.
  at = each(0..parts.size + 3)
  if at < parts.size {
    parts[at] += "x"
  } else {
    extras: List<Text> = ["sheet=mule.rear", "sheet=terrier.front.light.both.deck", "from=mail"]
    parts.push(extras[at - parts.size])
  }

  tab = open_tab("/?{parts.join("&")}")
  (story, shown) = (said(tab, ".story"), lesson_on_screen(tab))
  for within in [".explainer", ".rival"] {
    if tab.count(css(within)) == 0 { continue }
    weights = tab.texts(css("{within} .weight"))
    tab.click(css("{within} button", text: "Teaching sheet"))
    expect said(tab, ".sheet-story") == story and tab.texts(css(".sheet .weight")) == weights
    tab.click("Close")
    expect lesson_on_screen(tab) == shown and tab.count(css(".sheet, .alert")) == 0
  }
}

// Links to the sheet of a rig that doesn't work.

test "not even a link gets a sheet for a rig that doesn't work" {
  tab = open_tab("/?sheet=terrier.rear.heavy.without.without")
  expect tab.count(css(".sheet")) == 1
  tab.visit("/?sheet=mule.rear.heavy.without.without")
  expect tab.count(css(".sheet")) == 0
}

test "a link to the sheet of a rig that doesn't work says so, until her next step" {
  tab = open_tab("/?{heavyweight}&{no_choices}&sheet=terrier.rear.without.without.without")
  expect headline(tab) == "9 rigs can do this job" and tab.count(css(".sheet")) == 0
  expect said(tab, ".alert")
    == "There's no sheet, because the Terrier, rear end first, doesn't work here."
  tab.click("Teaching sheet")
  expect said(tab, ".sheet h2") == "The pickup and the Mule light wrecker"
  tab.click("Close")
  expect tab.count(css(".sheet, .alert")) == 0
}

test "the message about a link's sheet stays while she asks why not, and goes when she chooses" {
  tab = open_tab("/?{heavyweight}&{no_choices}&sheet=terrier.rear.without.without.without")
  message = "There's no sheet, because the Terrier, rear end first, doesn't work here."
  expect said(tab, ".alert") == message
  tab.click("Camel flatbed")
  expect headline(tab) == "Why not “Camel flatbed”?" and said(tab, ".alert") == message
  tab.click("Back to my rig")
  expect said(tab, ".alert") == message
  tab.click("Mule light wrecker")
  expect chosen(tab) == ["Mule light wrecker"] and tab.count(css(".alert")) == 0
}

test "a link to the sheet of a truck that's out says so, and no sheet opens when it comes back" {
  tab = open_tab("/?{low_garage}&out=terrier&{no_choices}&sheet=terrier.rear.heavy.without.without")
  expect tab.is_checked("Terrier") and headline(tab) == "2 rigs can do this job"
  expect tab.count(css(".sheet")) == 0
  expect said(tab, ".alert")
    == "There's no sheet, because the Terrier, rear end first, heavy dollies, doesn't work here."
  tab.click("Terrier")
  expect headline(tab) == "4 rigs can do this job"
  expect tab.count(css(".sheet, .alert")) == 0
}

test "a link to a sheet shows its whole plan, with that sheet or else with why there's none" {
  set_time_limit(120s)
  var dice = random.new(each(0..12))
  situation = some_situation(edit dice)
  workable = Survey(situation).workable
  rigs = if workable.is_empty() or dice.below(2) == 0 { all_rigs() } else { workable[..] }
  rig = one_of(edit dice, rigs)
  picks = Picks {}.plus(one_of(edit dice, all_options()))
  plan = Plan { situation, picks, compared: [one_of(edit dice, rigs)] }
  tab = open_tab("{address_of(plan)}&sheet={write_rig(rig)}")
  if workable.has(rig) {
    expect tab.count(css(".alert")) == 0
    expect_diagram(tab, ".sheet", situation, rig)
    tab.click("Close")
  } else {
    expect tab.count(css(".sheet")) == 0
    expect tab.texts(css(".alert"))
      == ["There's no sheet, because the {title_of(rig, situation.cargo)}, doesn't work here."]
  }

  expect_page(tab, plan)
  expect_lists(tab, plan)
  var session = Session { tab, plan }
  session.change_a_setting(edit dice)
  expect session.tab.count(css(".sheet, .alert")) == 0
}
