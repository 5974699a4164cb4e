// All that the trainer has set up, and the steps by which she changes it.
import ./picks { Choice, Picks, Slot }
import ./rig { Rig }
import ./situation { Situation }
import ./survey { Survey }

pub data Plan { situation: Situation, picks: Picks = Picks {}, compared: List<Rig> = [] }

pub type Step =
  | set_situation(Situation)
  | choose(Choice)
  | clear(Slot)
  | clear_all
  // She takes several choices at once, from a button that spells them out.
  | adopt(Picks)
  | compare(List<Rig>)
  | stop_comparing(Rig)

pub fn Plan.after(self, step: Step) -> Plan {
  spec survey = Survey(@situation)

  // Changing the situation never swaps her equipment, even if that no longer works.
  claim if step is :set_situation(situation) { identical(result, Plan { ..self, situation }) }
  claim step is :set_situation(_) or identical(result.situation, @situation)

  // An available option is taken, and a blocked one isn't.
  claim if step is :choose(option) {
    result.picks == if survey.is_available(@picks, option) { @picks.plus(option) } else { @picks }
  }

  // Only a change of situation can leave her at a dead end.
  claim if step is not :set_situation(_) and survey.can_finish(@picks) {
    survey.can_finish(result.picks)
  }

  match step {
    :set_situation(situation) => Plan { ..self, situation }
    :choose(option) => @if_finishable(@picks.plus(option))
    :clear(slot) => Plan { ..self, picks: @picks.without(slot) }
    :clear_all => Plan { ..self, picks: Picks {} }
    :adopt(picks) => @if_finishable(picks)
    :compare(rigs) => Plan {
      ..self,
      compared: @compared + rigs.filter(rig => not @compared.has(rig)),
    }
    :stop_comparing(rig) => Plan { ..self, compared: @compared.filter(other => other != rig) }
  }
}

fn Plan.if_finishable(self, picks: Picks) -> Plan {
  if Survey(@situation).can_finish(picks) { Plan { ..self, picks } } else { self }
}

test "choices outlast a situation in which they don't work" {
  easy = Situation { vehicle: :hatchback }
  chosen = Plan { situation: easy }.after(:choose(:truck(:terrier)))
  stuck = chosen.after(:set_situation(Situation { vehicle: :pickup }))
  expect stuck.picks == Picks { truck: :terrier }
  expect stuck.after(:choose(:end(:rear))) == stuck
  expect stuck.after(:choose(:truck(:ox))).picks == Picks { truck: :ox }
  expect stuck.after(:set_situation(easy)) == chosen
}

test "a rig is compared only once" {
  rig = Rig { truck: :mule, end: :front }
  plan = Plan { situation: Situation { vehicle: :hatchback } }.after(:compare([rig]))
  expect plan.after(:compare([rig])).compared == [rig]
  expect plan.after(:stop_comparing(rig)).compared == []
}
