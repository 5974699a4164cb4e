import ../towing/picks { Picks }
import ../towing/survey { Survey }
import ../words/attempts { attempts }
import ../words/names { name_of }
import ../words/objections { about_the_box, about_the_drag, objection }

// Why no rig with these choices works. The first item answers the obvious attempt, and the others
// answer each way that a driver might try to get around it. `is_about_aboard` says that these also
// have to explain why the cargo can't be left aboard.
pub view Reasons(survey: Survey, picks: Picks, is_about_aboard: Bool) {
  tried = attempts(survey, picks)

  <ul class="reasons">
    for attempt in tried key attempt.reason.rule {
      reason = attempt.reason
      <li>
        if not attempt.gear.is_empty() { <i>"{attempt.gear.map(name_of).join(" + ")}? "</i> }
        "{objection(reason.rule, survey.situation, reason.rig)} "
        if about_the_drag(reason, survey.situation, picks) is some(words) { "{words} " }
        <small>"Rule {reason.rule.number()}"</small>
      </li>
    }
    if is_about_aboard
        and about_the_box(tried.map(it => it.reason), survey.situation, picks) is some(words) {
      <li>{words}</li>
    }
  </ul>
}
