import ../towing/blame { reasons }
import ../towing/picks { all_options }
import ../towing/rig { all_rigs }
import ../towing/rules { Rule }
import ../towing/situation { Situation }
import ../towing/vehicles { Vehicle }
import ./names { name_of }

test "an answer says never just when no workable rig has the option" (
  situation: Situation,
  option: Choice,
) {
  survey = Survey(situation)
  rig = survey.workable.first() else return
  expect what_about(option, survey, rig).starts_with("Never")
    == not survey.workable.any(it => option.is_in(it))
}

test "a driver who does what the sheet says has a workable rig" (situation: Situation, row: u8) {
  survey = Survey(situation)
  if survey.workable.is_empty() { return }
  rig = survey.workable[Int(row) % survey.workable.size]
  for option in all_options().filter(it => survey.is_available(Picks {}, it)) {
    answer = what_about(option, survey, rig)
    var told = Picks.of(rig).plus(option)
    time = survey.closest_rig(told).minutes(situation.cargo)
    expect (answer == "That works too, in {time}\u{a0}minutes.") == survey.can_finish(told)
    for fix in all_options() {
      if answer.contains("“{name_of(fix)}”") { told = told.plus(fix) }
    }

    expect told.has(option) and survey.can_finish(told)
  }
}

// The rules that an answer gives by number, each with the words before it.
fn rules_given(answer: Str) -> List<(Rule, Text)> {
  answer.split(')').list().filter_map(sentence => {
    (words, number) = sentence.cut_text("(rule\u{a0}")
    (Rule.all[try (try number).to_int() - 1], Text(words))
  })
}

test "a never gives the page's rules, which between them stop every rig with the option" (
  situation: Situation,
  option: Choice,
) {
  for vehicle in Vehicle.all {
    survey = Survey(Situation { ..situation, vehicle })
    drawn = survey.workable.first() else continue
    if survey.is_available(Picks {}, option) { continue }
    given = rules_given(what_about(option, survey, drawn)).map(it => it.0)
    for rig in all_rigs().filter(it => option.is_in(it)) {
      expect given.any(rule => rule.is_broken(survey.situation, rig))
    }

    expect given == reasons(survey, Picks {}.plus(option)).map(reason => reason.rule)
  }
}

test "each other option is on one line, which has its own answer" (situation: Situation, row: u8) {
  survey = Survey(situation)
  if survey.workable.is_empty() { return }
  rig = survey.workable[Int(row) % survey.workable.size]
  lines = answers(survey, rig)
  for option in all_options() {
    is_moot = option.slot() == :handling and situation.cargo.is_empty()
    expect lines.filter(line => line.options.has(option)).map(line => line.words)
      == if option.is_in(rig) or is_moot { [] } else { [what_about(option, survey, rig)] }
  }
}
