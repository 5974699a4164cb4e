import ../towing/blame { reasons }
import ../towing/picks { Picks }
import ../towing/situation { Situation }
import ../words/objections { objection }

// Why no rig with these choices works. Between them, the items close off every way to finish.
pub view Reasons(situation: Situation, picks: Picks) {
  <ul class="reasons">
    for reason in reasons(situation, picks) {
      <li>
        "{objection(reason.rule, situation, reason.rig)} "
        <small>"Rule {reason.rule.number()}"</small>
      </li>
    }
  </ul>
}
