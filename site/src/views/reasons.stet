import ../lesson
import ../towing/picks { Picks }
import ../words/attempts { attempts }
import ../words/names { name_of }
import ../words/objections { objection }
import ../words/tall_box { box_remark }

// Why no rig with this group of choices works. The first item answers the obvious attempt, and the
// others answer each way that a driver might try to get around it.
pub view Reasons(group: Picks) {
  live answered = attempts(lesson.survey, group)
  live box = box_remark(lesson.situation, @answered.map(it => it.reason), group, lesson.tried)

  <ul class="reasons">
    for attempt in @answered key attempt.reason.rule {
      reason = attempt.reason
      <li>
        if not attempt.gear.is_empty() { <i>"{attempt.gear.map(name_of).join(" + ")}? "</i> }
        "{objection(reason.rule, lesson.situation, reason.rig)} "
        if @box is some(remark) and remark.follows == reason { "{remark.words} " }
        <small>"Rule {reason.rule.number()}"</small>
      </li>
    }
    if @box is some(remark) and remark.follows is none { <li>{remark.words}</li> }
  </ul>
}
