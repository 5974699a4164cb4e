import test_tabs { BrowserTab, css, open_tab, role }
import ./helpers { headline, low_garage, no_choices, said }

with test_tabs

test "a damaged link says so, and shows the first puzzle" {
  tab = open_tab("/?job=zeppelin")
  expect tab.has_text(role(:alert), "That link couldn't be read")
  expect tab.has_text(css(".story"), "all-wheel-drive wagon")
  tab.click("Light steering")
  expect tab.count(role(:alert)) == 0
}

test "a damaged link to a sheet doesn't open a sheet for another situation" {
  rig = "terrier.rear.heavy.without.without"
  tab = open_tab("/?job=hatchback.streeet.84.clear.wide.town&rig={rig}&sheet={rig}")
  expect tab.count(css(".sheet")) == 0
}

test "a link that has lost its situation says so" {
  tab = open_tab("/?rig=mule.any.any.any.any")
  expect tab.count(role(:alert)) == 1
}

test "a link is shown whole or refused whole, whichever part of it is damaged" {
  // This rig works in the first puzzle too, so a part that got through would show there.
  rig = "terrier.rear.heavy.without.without"
  job = "job=hatchback.street.84.clear.wide.town"
  whole: List<Text> = [job, "cargo=50.trunk.1", "rig={rig}", "compare={rig}", "sheet={rig}"]
  var parts = whole.map(part => if each(true, false) { part } else { "{part}x" })
  if each(false, true) { _ = parts.remove(0) }
  tab = open_tab("/?{parts.join("&")}")
  shown = [".alert", ".option[aria-pressed=true]", ".rival", ".sheet"].map(it => tab.count(css(it)))
  expect shown == if parts == whole { [0, 5, 1, 1] } else { [1, 0, 0, 0] }
}

test "the page fits a phone, where a small picture follows the choices" {
  set_time_limit(120s)
  tab = open_tab("/")
  tab.resize(1280, 800)
  expect not tab.is_visible(css(".glance"))
  tab.resize(360, 740)
  tab.click("Camel flatbed")
  expect tab.texts(css(".glance .weight")) == ["6,754 lb", "9,746 lb"]
  tab.click("Compare each truck's quickest rig")
  expect not tab.overflows_horizontally(css("html"))
  tab.click("Teaching sheet")
  expect not tab.overflows_horizontally(css("dialog"))
  for button in ["Close", "The weekend load", "Clear choices", "The cargo"] { tab.click(button) }
  expect not tab.overflows_horizontally(css("html"))
  tab.click(css("#verdict button", text: "Teaching sheet"))
  expect not tab.overflows_horizontally(css("dialog"))
}

test "random use never breaks the page" {
  set_time_limit(120s)
  tab = open_tab("/")
  tab.run_random_steps(80)
}

// All that she can make: a situation, choices, a comparison, and a sheet with its note.
fn her_work(tab: BrowserTab) -> List<Text> {
  tab.texts(css(".story, .option[aria-pressed=true], .rival, .sheet"))
    + [tab.value("Trainer's note")]
}

test "all that she has made is there when she comes back, however she left" {
  set_time_limit(120s)
  var tab = open_tab("/")
  for button in ["Over the edge", "Rear tire flat", "Camel flatbed"] { tab.click(button) }
  tab.click("Compare each truck's quickest rig")
  tab.click("Teaching sheet")
  tab.type("Trainer's note", each("Chock it.", " Ask: \"why not 2 × skates?\"\n<b>&\\ "))
  (made, bookmark) = (her_work(tab), tab.address())
  match each("reload", "back and forward", "close") {
    "reload" => tab.reload()
    "back and forward" => {
      tab.back()
      tab.forward()
    }
    else => {
      tab.close()
      tab = open_tab(bookmark)
    }
  }

  expect her_work(tab) == made
}

test "a link with a load of 1,250 lb or of 75 lb is refused" {
  load = each(1200, 1250, 75)
  job = "hatchback.street.84.clear.wide.town"
  tab = open_tab("/?job={job}&cargo={load}.trunk.0&rig=mule.any.any.any.any")
  expect tab.count(role(:alert)) == if load == 1200 { 0 } else { 1 }
  expect tab.value("Load in pounds") == if load == 1200 { "1200" } else { "0" }
  expect tab.value("Vehicle") == if load == 1200 { "hatchback" } else { "wagon" }
}

const heavyweight = "job=pickup.street.84.clear.wide.town.flat"

test "after a refused link, the sheet is that of The low garage, and closing it stays there" {
  query = each(
    "job=hatchback.street.84.clear.wide.town&{no_choices}&sheet=mule.front.without.without.withou",
    "{heavyweight}&{no_choices}&sheet=mule.rear",
    "job=minivan.garage.96.nose_in.narrow.town&cargo=600.trunk.10&out=yak&{no_choices}&compare=",
    "{low_garage}&cargo=&out=&{no_choices}&compare=.",
  )

  tab = open_tab("/?{query}")
  expect tab.has_text(role(:alert), "That link couldn't be read")
  tab.click("Teaching sheet")
  expect said(tab, ".sheet h2") == "The wagon and the Terrier garage wrecker"
  expect tab.texts(css(".sheet dd"))
    == ["Terrier garage wrecker", "Rear end", "Heavy dollies", "No skates", "No winching", "17 min"]
  expect tab.texts(css(".sheet .weight")) == ["1,939 lb", "6,161 lb", "2,360 lb"]

  tab.click("Close")
  expect tab.attribute(role(:button, "The low garage"), "aria-pressed") == "true"
  expect headline(tab) == "4 rigs can do this job" and tab.count(role(:alert)) == 0
}

fn lesson_on_screen(tab: BrowserTab) -> List<Text> {
  tab.texts(css(".story, .option[aria-pressed=true], #verdict, .rival h3"))
}

test "whatever the link, a sheet is for what's on the screen, and closing it changes nothing" {
  set_time_limit(120s)
  camel = "camel.rear.without.without.drag"
  var parts: List<Text> = if each(true, false) {
    [low_garage, "cargo=", "out=", no_choices, "compare="]
  } else {
    [
      "job=minivan.street.84.clear.wide.town",
      "cargo=50.trunk.1",
      "out=mule",
      "rig=ox.any.any.any.any",
      "compare={camel}",
    ]
  }

  // Each part is damaged in turn. Then come a damaged sheet, one that can't work, and a stray part.
  at = each(0..parts.size + 3)
  if at < parts.size {
    parts[at] += "x"
  } else {
    extras: List<Text> = ["sheet=mule.rear", "sheet=terrier.front.light.both.deck", "from=mail"]
    parts.push(extras[at - parts.size])
  }

  tab = open_tab("/?{parts.join("&")}")
  (story, shown) = (said(tab, ".story"), lesson_on_screen(tab))
  for within in [".explainer", ".rival"] {
    if tab.count(css(within)) == 0 { continue }
    weights = tab.texts(css("{within} .weight"))
    tab.click(css("{within} button", text: "Teaching sheet"))
    expect said(tab, ".sheet-story") == story and tab.texts(css(".sheet .weight")) == weights
    tab.click("Close")
    expect lesson_on_screen(tab) == shown and tab.count(css(".sheet, .alert")) == 0
  }
}

test "a link to the sheet of a rig that doesn't work says so, until her next step" {
  tab = open_tab("/?{heavyweight}&{no_choices}&sheet=terrier.rear.without.without.without")
  expect headline(tab) == "9 rigs can do this job" and tab.count(css(".sheet")) == 0
  expect said(tab, ".alert")
    == "There's no sheet, because the Terrier, rear end first, doesn't work here."
  tab.click("Teaching sheet")
  expect said(tab, ".sheet h2") == "The pickup and the Mule light wrecker"
  tab.click("Close")
  expect tab.count(css(".sheet, .alert")) == 0
}

test "a link to the sheet of a truck that's out says so, and no sheet opens when it comes back" {
  tab = open_tab("/?{low_garage}&out=terrier&{no_choices}&sheet=terrier.rear.heavy.without.without")
  expect tab.is_checked("Terrier") and headline(tab) == "2 rigs can do this job"
  expect tab.count(css(".sheet")) == 0
  expect said(tab, ".alert")
    == "There's no sheet, because the Terrier, rear end first, heavy dollies, doesn't work here."
  tab.click("Terrier")
  expect headline(tab) == "4 rigs can do this job"
  expect tab.count(css(".sheet, .alert")) == 0
}

test "where a link gives the same part twice, the first counts and the rest is ignored" {
  rest = each("out=ox&{low_garage}&rig=camel.any.any.any.any", "out=yak&job=&rig=x")
  tab = open_tab("/?{heavyweight}&out=mule&{no_choices}&{rest}")
  expect tab.value("Vehicle") == "pickup" and tab.is_checked("Mule") and not tab.is_checked("Ox")
  expect tab.count(css(".alert, .option[aria-pressed=true]")) == 0
}
