import ../towing/picks { all_options }
import ../towing/situation { Situation }
import ./names { name_of }

test "an answer says never just when no workable rig has the option" (
  situation: Situation,
  option: Choice,
) {
  survey = Survey(situation)
  rig = survey.workable.first() else return
  expect what_about(option, survey, rig).starts_with("Never")
    == not survey.workable.any(it => option.is_in(it))
}

test "a driver who does what the sheet says has a workable rig" (situation: Situation, row: u8) {
  survey = Survey(situation)
  if survey.workable.is_empty() { return }
  rig = survey.workable[Int(row) % survey.workable.size]
  for option in all_options().filter(it => survey.is_available(Picks {}, it)) {
    answer = what_about(option, survey, rig)
    var told = Picks.of(rig).plus(option)
    time = survey.closest_rig(told).minutes()
    expect (answer == "That works too, in {time}\u{a0}minutes.") == survey.can_finish(told)
    for fix in all_options() {
      if answer.contains("“{name_of(fix)}”") { told = told.plus(fix) }
    }

    expect told.has(option) and survey.can_finish(told)
  }
}
