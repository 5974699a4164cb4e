import ../towing/blame { reasons }
import ../towing/picks { Picks }
import ../towing/rig { Rig }
import ../towing/survey { Survey, displaced }
import ../words/names { name_of }
import ../words/objections { objection }

// Why no rig with these choices works. The first item answers the obvious attempt, and the others
// answer each way that a driver might try to get around it.
pub view Reasons(survey: Survey, picks: Picks) {
  live found = reasons(survey, picks)

  <ul class="reasons">
    for i, reason in @found {
      <li>
        if i > 0 and @found.first() is some(first) {
          <i>"{workaround(first.rig, reason.rig)}? "</i>
        }
        "{objection(reason.rule, survey.situation, reason.rig)} "
        <small>"Rule {reason.rule.number()}"</small>
      </li>
    }
  </ul>
}

// What a second attempt does differently. Dollies and skates go unsaid if they only follow from
// that.
fn workaround(first: Rig, second: Rig) -> Text {
  changes = displaced(Picks.of(second), first)
  chief = changes.filter(choice => choice.slot() is not :dollies | :skates)
  (if chief.is_empty() { changes } else { chief }).map(name_of).join(" + ")
}
