import ../towing/situation { Situation }

test "an answer says never just when no workable rig has the option" (
  situation: Situation,
  option: Choice,
) {
  survey = Survey(situation)
  rig = survey.workable.first() else return
  expect what_about(option, survey, rig).starts_with("Never")
    == not survey.workable.any(it => option.is_in(it))
}
