import ../towing/citations { reasons }
import ../towing/fleet { Truck }
import ../towing/picks { all_options }
import ../towing/rig { all_rigs }
import ../towing/rules { Rule }
import ../towing/vehicles { Vehicle }
import ./names { name_of }

// Trucks that are out often leave no rig, and so no sheet. So each job is also tried with all in.
fn either_day(situation: Situation) -> Situation { each(situation, situation.job()) }

fn is_out(option: Choice, situation: Situation) -> Bool {
  option is :truck(truck) and situation.out.has(truck)
}

test "an answer says never just when no rig with the option would work, even with all trucks in" (
  situation: Situation,
  option: Choice,
) {
  survey = Survey(either_day(situation))
  rig = survey.workable.first() else return
  answer = what_about(option, survey, rig)
  expect (answer == "Out on a call.") == is_out(option, survey.situation)
  if is_out(option, survey.situation) { return }

  works_today = survey.workable.any(it => option.is_in(it))
  some_day = Survey(situation.job()).workable.filter(it => option.is_in(it))
  expect answer.starts_with("Never here.") == some_day.is_empty()
  expect answer.starts_with("Not today.") == (not some_day.is_empty() and not works_today)
  if answer.starts_with("Not today.") {
    for truck in Truck.all {
      expect answer.contains(truck.label) == some_day.any(it => it.truck == truck)
    }
  }
}

test "a driver who does what the sheet says has a workable rig" (situation: Situation, row: u8) {
  survey = Survey(either_day(situation))
  if survey.workable.is_empty() { return }
  rig = survey.workable[Int(row) % survey.workable.size]
  for option in all_options().filter(it => survey.is_available(Picks {}, it)) {
    answer = what_about(option, survey, rig)
    var told = Picks.of(rig).plus(option)
    time = survey.closest_rig(told).minutes(situation.cargo)
    expect (answer == "That works too, in {time}\u{a0}minutes.") == survey.can_finish(told)
    for fix in all_options() {
      if answer.contains("“{name_of(fix)}”") { told = told.plus(fix) }
    }

    expect told.has(option) and survey.can_finish(told)
  }
}

// The rules that an answer gives by number, each with the words before it.
fn rules_given(answer: Str) -> List<(Rule, Text)> {
  answer.split(')').list().filter_map(sentence => {
    (words, number) = sentence.cut_text("(rule\u{a0}")
    (Rule.all[try (try number).to_int() - 1], Text(words))
  })
}

test "a never gives the page's rules, which between them stop every rig with the option" (
  situation: Situation,
  option: Choice,
) {
  day = either_day(situation)
  if is_out(option, day) { return }
  for vehicle in Vehicle.all {
    survey = Survey(Situation { ..day, vehicle })
    drawn = survey.workable.first() else continue
    if Survey(survey.situation.job()).is_available(Picks {}, option) { continue }
    given = rules_given(what_about(option, survey, drawn)).map(it => it.0)
    for rig in all_rigs().filter(it => option.is_in(it)) {
      expect given.any(rule => rule.is_broken(survey.situation, rig))
    }

    expect given == reasons(survey, Picks {}.plus(option)).map(reason => reason.rule)
  }
}

test "each other option is on one line, which has its own answer" (situation: Situation, row: u8) {
  survey = Survey(either_day(situation))
  if survey.workable.is_empty() { return }
  rig = survey.workable[Int(row) % survey.workable.size]
  lines = answers(survey, rig)
  for option in all_options() {
    is_moot = option.slot() == :handling and situation.cargo.is_empty()
    expect lines.filter(line => line.options.has(option)).map(line => line.words)
      == if option.is_in(rig) or is_moot { [] } else { [what_about(option, survey, rig)] }
  }
}
