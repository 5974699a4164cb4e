// Reads the whole page back, and compares it with what the proved functions say of a plan.
import test_tabs { BrowserTab, css }
import ./helpers { as_read, chosen, figures, headline, trucks_listed }
import ./link { Link }
import ./towing/blame
import ./towing/citations { Reason }
import ./towing/drag_roof { too_tall_drag }
import ./towing/headroom { spare_height }
import ./towing/picks { Choice, Picks, all_options }
import ./towing/plan { Plan }
import ./towing/rig { Rig, all_rigs }
import ./towing/rules { Rule, is_workable }
import ./towing/situation { Situation }
import ./towing/survey { Survey }
import ./towing/vehicles { End }
import ./towing/weights { steering_percent, weigh, whole_weight }
import ./words/captions { cause, hint_for }
import ./words/names { name_of, quoted, title_of }
import ./words/objections { objection }
import ./words/units { clearance, feet, pounds }

pub fn address_of(plan: Plan) -> Text {
  Link { job, cargo, out, rig, compare } = Link.of(plan)
  "/?job={job}&cargo={cargo}&out={out}&rig={rig}&compare={compare}"
}

fn axle_weights(situation: Situation, rig: Rig) -> List<Int> {
  weights = weigh(situation, rig)
  [weights.steering, weights.drive] + [weights.trailing].filter(weight => weight > 0)
}

// The two side views and the gauge, wherever they're drawn.
pub fn expect_pictures(tab: BrowserTab, within: Str, situation: Situation, rig: Rig) {
  expect tab.count(css("{within} [data-truck={rig.truck.name}]")) == 2
  expect figures(tab, "{within} .weight") == axle_weights(situation, rig)

  turning = "{within} .road-picture .wheel-turning"
  is_hanging = rig.truck != :camel
  expect shows(tab, "{turning}[data-wheel=dolly]") == (is_hanging and rig.dollies != :without)
  for end in End.all {
    is_trailing = is_hanging and rig.dollies == :without and end != rig.end
    expect shows(tab, "{turning}[data-wheel={end.name}]")
      == (is_trailing and situation.seized_by(end) is none)

    // Skates are drawn at the scene, whether or not they're any use, and are off by the road.
    expect shows(tab, "{within} .scene-picture [data-skate={end.name}]")
      == rig.skates.are_under(end)
    expect not shows(tab, "{within} .road-picture [data-skate={end.name}]")
  }

  // Each piece of cargo is drawn once in each view. Down a bank, it's aboard until after the pull.
  for (picture, is_early) in [
    ("scene-picture", situation.place == :bank),
    ("road-picture", false),
  ] {
    carrier = if is_early { "aboard" } else { rig.handling.name }
    for (piece, amount) in [
      ("crate", Int(situation.cargo.load)),
      ("roof-box", Int(situation.cargo.box)),
    ] {
      expect tab.count(css("{within} .{picture} .{piece}")) == min(amount, 1)
      expect shows(tab, "{within} .{picture} [data-cargo={carrier}] .{piece}") == (amount > 0)
    }
  }

  expect shows(tab, "{within} .headroom") == (situation.place == :garage)
  expect shows(tab, "{within} .too-low") == Rule.headroom.is_broken(situation, rig)
  expect shows(tab, "{within} .too-light") == Rule.steering_weight.is_broken(situation, rig)
}

fn shows(tab: BrowserTab, selector: Str) -> Bool { tab.count(css(selector)) > 0 }

// The pictures with their annotations and sums, as they are on the page and on the sheet.
pub fn expect_diagram(tab: BrowserTab, within: Str, situation: Situation, rig: Rig) {
  expect_pictures(tab, within, situation, rig)

  (vehicle, empty) = (situation.vehicle, rig.truck.chassis())
  whole = whole_weight(situation, rig)
  parts = [
    empty.front + empty.rear,
    vehicle.front + vehicle.rear,
    rig.dollies.weight,
    situation.cargo.load,
  ]
  expect figures(tab, "{within} .parts .sum") == parts.filter(weight => weight > 0) + [whole]
  expect figures(tab, "{within} .wheels .sum") == axle_weights(situation, rig) + [whole]
  expect figures(tab, "{within} .steering-words")
    == [steering_percent(situation, rig), empty.front, 50]

  // An annotation gives way to an objection about its spot.
  titles = tab.texts(css("{within} .annotations b"))
  weights = weigh(situation, rig)
  change = weights.steering - empty.front
  steering =
    "Steering {if change < 0 { "loses" } else { "gains" }} {change.abs().with_commas()} lb."
  expect titles.has(steering) != Rule.steering_weight.is_broken(situation, rig)
  expect tab.has_text(css("{within} .on-road"), "front wheels lift") == (weights.steering == 0)
  expect titles.any(it => it.ends_with(" gains {(weights.drive - empty.rear).with_commas()} lb."))
  if spare_height(situation, rig) is some(spare) {
    expect titles.has("{spare} in of headroom.") == (spare >= 2)
  }

  expect shows(tab, "{within} .annotations .problem") != is_workable(situation, rig)
  if is_workable(situation, rig) {
    unloaded = if rig.handling == :unloaded { situation.cargo.load } else { 0 }
    borne = whole - weights.trailing - empty.front - empty.rear - unloaded
    expect titles.has("{borne.with_commas()} lb hangs here,") != (rig.truck == :camel)
    expect titles.has("All {borne.with_commas()} lb ride on deck.") == (rig.truck == :camel)
  }
}

// `asked` is the blocked option that she has just pressed, if there is one.
pub fn expect_page(tab: BrowserTab, plan: Plan, asked: Choice? = none) {
  (survey, picks) = (Survey(plan.situation), plan.picks)
  drawn = survey.closest_rig(if asked is some(option) { picks.plus(option) } else { picks })
  expect_buttons(tab, survey, picks)
  expect_diagram(tab, ".explainer", plan.situation, drawn)
  expect tab.texts(css("#verdict button")).filter(is_offer)
    == offers(plan, asked).map(it => it.label)

  if asked is some(option) {
    groups = blame.culprits(survey, picks, option)
    expect headline(tab) == "Why not “{name_of(option)}”?"
    expect tab.texts(css("#verdict h3")).map(named_in) == groups.map(group => group.choices())
    expect_reasons(tab, survey, groups.map(group => group.plus(option)), Picks {}.plus(option))
  } else if not survey.can_finish(Picks {}) {
    expect headline(tab)
      == if all_rigs().any(rig => is_workable(plan.situation.job(), rig)) {
        "No truck that's in can do the job"
      } else {
        "No rig in this fleet can do the job"
      }

    expect_reasons(tab, survey, [Picks {}], picks)
  } else if not survey.can_finish(picks) {
    groups = blame.clashes(survey, picks)
    expect headline(tab) == "Your choices don't work in this situation"
    expect tab.texts(css("#verdict h3")).map(named_in) == groups.map(group => group.choices())
    expect_reasons(tab, survey, groups, picks)
  } else {
    (left, cargo) = (survey.completions(picks).size, plan.situation.cargo)
    expect (headline(tab) == "This rig works") == (picks.choices().size == 6)
    expect figures(tab, ".progress h2").first() == if left > 1 { some(left) } else { none }
    expect tab.has_text(
      css(".progress"),
      "{title_of(drawn, cargo)}. It takes {drawn.minutes(cargo)}\u{a0}minutes.",
    )
  }
}

fn named_in(sentence: Text) -> List<Choice> {
  all_options().filter(option => sentence.contains("“{name_of(option)}”"))
}

fn expect_buttons(tab: BrowserTab, survey: Survey, picks: Picks) {
  options = all_options()
  blocked = options.filter(option => blame.is_blocked(survey, picks, option))
  expect tab.texts(css(".option b")) == options.map(name_of)
  expect chosen(tab) == picks.choices().map(name_of)
  expect tab.texts(css(".option.blocked b")) == blocked.map(name_of)

  captions = tab.texts(css(".option small"))
  for i, option in options {
    if option is :truck(truck) and survey.situation.out.has(truck) {
      expect blocked.has(option) and captions[i] == "Out on a call"
    } else if not blocked.has(option) {
      expect captions[i] == as_read(hint_for(option, survey.situation, picks))
    } else if survey.is_available(Picks {}, option) {
      expect captions[i].starts_with("Ruled out by “")
      expect named_in(captions[i]) == blame.blamed(survey, picks, option)
    } else if not survey.can_finish(Picks {}) {
      expect captions[i] == "Ruled out by the whole situation"
    } else if Survey(survey.situation.emptied()).is_available(Picks {}, option) {
      expect captions[i] is "Ruled out by the load" | "Ruled out by the roof box"
        | "Ruled out by the cargo"
    } else if Survey(survey.situation.job()).is_available(Picks {}, option) {
      missed = Survey(survey.situation.job()).completions(Picks {}.plus(option))
      expect missed.any(rig => captions[i] == "Ruled out by the {rig.truck.label} being out")
    } else {
      causes = citations.reasons(survey, Picks {}.plus(option))
        .filter_map(reason => cause(reason.rule, survey.situation, reason.rig))
      expect captions[i] == "Ruled out by {causes[0]}"
    }
  }
}

// `at_issue` has the option that she pressed, or else her choices.
fn expect_reasons(tab: BrowserTab, survey: Survey, attempts: [Picks], at_issue: Picks) {
  items = tab.texts(css("#verdict li"))
  var read_so_far = 0
  for attempt in attempts {
    var lead_ins = Set<Text>()
    var box_to_give = too_tall_drag(survey.situation, attempt)
    for reason in citations.reasons(survey, attempt) {
      var sentence = as_read(objection(reason.rule, survey.situation, reason.rig))
      is_about_a_lift = reason.rule == :headroom and reason.rig.winching is :without | :deck
      if is_about_a_lift and box_to_give is some(drag) {
        sentence += " The box is too tall for a drag as well: {advice(survey.situation, drag)}"
        box_to_give = none
      }

      lead_in = items[read_so_far].strip_suffix("{sentence} Rule {reason.rule.number()}")
        else panic("each item ends with its reason")
      expect lead_ins.add(lead_in)
      expect_enough_named(lead_in, survey.situation, attempt, reason)
      read_so_far += 1
    }

    // The box is given with the reasons against leaving it aboard, or against the whole job.
    if at_issue.handling != :aboard or attempt.without(:handling) != Picks {} { continue }
    if box_to_give is some(drag) {
      expect items[read_so_far]
        == "The box is too tall even for a drag: {advice(survey.situation, drag)}"
      read_so_far += 1
    }
  }

  expect items.size == read_so_far
}

// Skates add an inch, and a roof has to leave two.
fn advice(situation: Situation, drag: Rig) -> Text {
  (footing, rise) = if drag.skates == :without { ("own wheels", 0) } else { ("skates", 1) }
  height = situation.vehicle.body().height + situation.cargo.box + rise
  "the {situation.vehicle.noun}, dragged on its {footing}, "
    + as_read("stands {feet(height)} and needs a roof of {feet(height + 2)}.")
}

// A reason has to hold, word for word, however a driver rigs whatever goes unnamed.
fn expect_enough_named(lead_in: Str, situation: Situation, picks: Picks, reason: Reason) {
  named = all_options().filter(option => lead_in.contains(name_of(option)))
  expect named.all(option => option.is_in(reason.rig) and not picks.has(option))
  sentence = objection(reason.rule, situation, reason.rig)
  for rig in all_rigs() {
    if picks.allows(rig) and named.all(option => option.is_in(rig)) {
      expect reason.rule.is_broken(situation, rig)
      expect objection(reason.rule, situation, rig) == sentence
    }
  }
}

// A button over the diagram that changes her choices, and the choices that its label promises.
pub data Offer { label: Text, picks: Picks }

fn is_offer(label: Text) -> Bool { label != "Teaching sheet" and label != "Back to my rig" }

pub fn offers(plan: Plan, asked: Choice?) -> List<Offer> {
  (survey, picks) = (Survey(plan.situation), plan.picks)
  if asked is some(option) {
    cleared = blame.blamed(survey, picks, option)
    if cleared.is_empty() { return [] }
    var kept = picks
    for choice in cleared { kept = kept.without(choice.slot()) }
    return [Offer { label: "Choose it, and clear {quoted(cleared)}", picks: kept.plus(option) }]
  }

  if survey.can_finish(picks) {
    if picks.choices().size == 6 { return [] }
    return [Offer { label: "Choose this rig", picks: Picks.of(survey.closest_rig(picks)) }]
  }

  repairs = survey.repairs(picks)
  repairs[..min(3, repairs.size)].map(repaired => {
    added = all_options().filter(option => repaired.has(option) and not picks.has(option))
    Offer { label: "Switch to {quoted(added)}", picks: repaired }
  })
}

// The first page of the table, and the cards that are side by side.
pub fn expect_lists(tab: BrowserTab, plan: Plan) {
  situation = plan.situation
  workable = Survey(situation).workable
  listed = workable[..min(10, workable.size)]
  expect not situation.out.any(truck => trucks_listed(tab).has(truck.label))
  expect tab.texts(css(".rig-list td:not(:last-child)")) == listed.flat_map(rig => [
    title_of(rig, situation.cargo),
    "{rig.minutes(situation.cargo)} min",
    "{steering_percent(situation, rig)}%",
    as_read(clearance(spare_height(situation, rig))),
    as_read(pounds(whole_weight(situation, rig))),
  ])

  expect tab.count(css(".rival")) == plan.compared.size
  for i, rig in plan.compared {
    card = ".rival:nth-child({i + 1})"
    expect tab.attribute(css(card), "aria-label") == title_of(rig, situation.cargo)
    expect tab.texts(css("{card} dd"))[5..] == [
      "{rig.minutes(situation.cargo)} min",
      as_read(clearance(spare_height(situation, rig))),
      as_read(pounds(whole_weight(situation, rig))),
      "{steering_percent(situation, rig)}%",
    ]
    differing =
      Picks.of(rig).choices().filter(it => plan.compared.any(other => not it.is_in(other)))
    expect tab.texts(css("{card} mark")) == differing.map(name_of)
    expect shows(tab, "{card} footer button") == is_workable(situation, rig)
    expect shows(tab, "{card} .objections") != is_workable(situation, rig)
    expect_pictures(tab, card, situation, rig)
  }
}
