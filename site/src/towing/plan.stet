// All that the trainer has set up, and the steps by which she changes it.
import ./picks { Choice, Picks, Slot }
import ./rig { Rig }
import ./situation { Situation }
import ./survey { Survey }

pub data Plan { situation: Situation, picks: Picks = Picks {}, compared: List<Rig> = [] }

pub type Step =
  | set_situation(Situation)
  | choose(Choice)
  | clear(Slot)
  | clear_all
  // She takes several choices at once, from a button that spells them out.
  | adopt(Picks)
  | compare(List<Rig>)
  | stop_comparing(Rig)

pub fn Plan.after(self, step: Step) -> Plan {
  spec survey = Survey(@situation)

  // Changing the situation never swaps her equipment, even if that no longer works.
  claim if step is :set_situation(situation) { identical(result, Plan { ..self, situation }) }
  claim step is :set_situation(_) or identical(result.situation, @situation)

  // An available option is taken, and a blocked one isn't.
  claim if step is :choose(option) {
    result.picks == if survey.is_available(@picks, option) { @picks.plus(option) } else { @picks }
  }

  // Clearing empties just what she asked it to.
  claim if step is :clear(cleared) {
    every slot: Slot {
      result.picks.get(slot) == if slot == cleared { none } else { @picks.get(slot) }
    }
  }

  claim if step is :clear_all { result.picks == Picks {} }

  // She gets just the choices that the button spelled out, or else keeps her own.
  claim if step is :adopt(offered) {
    result.picks == if survey.can_finish(offered) { offered } else { @picks }
  }

  // Comparing leaves her equipment alone, and no other step touches the comparison.
  claim if step is :compare(_) | :stop_comparing(_) {
    result.picks == @picks
  } else {
    result.compared == @compared
  }

  // Just the rigs that she names join the comparison or leave it, and none is there twice.
  claim if step is :compare(rigs) {
    @compared.is_prefix_of(result.compared) and every rig: Rig {
      result.compared.has(rig) == (@compared.has(rig) or rigs.has(rig))
    }
  }

  claim if step is :stop_comparing(gone) {
    every rig: Rig {
      result.compared.has(rig) == (@compared.has(rig) and rig != gone)
    }
  }

  claim if @compared.all_distinct(rig => rig) { result.compared.all_distinct(rig => rig) }

  // Only a change of situation can leave her at a dead end.
  claim if step is not :set_situation(_) and survey.can_finish(@picks) {
    survey.can_finish(result.picks)
  }

  match step {
    :set_situation(situation) => Plan { ..self, situation }
    :choose(option) => @if_finishable(@picks.plus(option))
    :clear(slot) => Plan { ..self, picks: @picks.without(slot) }
    :clear_all => Plan { ..self, picks: Picks {} }
    :adopt(picks) => @if_finishable(picks)
    :compare(rigs) => Plan { ..self, compared: joined(@compared, rigs) }
    :stop_comparing(rig) => Plan { ..self, compared: @compared.filter(other => other != rig) }
  }
}

// Adds each rig that isn't there already.
fn joined(compared: [Rig], added: [Rig]) -> List<Rig> {
  var rigs: List<Rig> = compared
  for rig in added {
    if not rigs.has(rig) { rigs.push(rig) }
  }

  rigs
}

fn Plan.if_finishable(self, picks: Picks) -> Plan {
  if Survey(@situation).can_finish(picks) { Plan { ..self, picks } } else { self }
}

test "choices outlast a situation in which they don't work" {
  easy = Situation { vehicle: :hatchback }
  chosen = Plan { situation: easy }.after(:choose(:truck(:terrier)))
  stuck = chosen.after(:set_situation(Situation { vehicle: :pickup }))
  expect stuck.picks == Picks { truck: :terrier }
  expect stuck.after(:choose(:end(:rear))) == stuck
  expect stuck.after(:choose(:truck(:ox))).picks == Picks { truck: :ox }
  expect stuck.after(:set_situation(easy)) == chosen
}

test "a rig is compared only once" {
  rig = Rig { truck: :mule, end: :front }
  plan = Plan { situation: Situation { vehicle: :hatchback } }.after(:compare([rig]))
  expect plan.after(:compare([rig])).compared == [rig]
  expect plan.after(:stop_comparing(rig)).compared == []

  other = Rig { ..rig, truck: :ox }
  expect plan.after(:compare([other, rig, other])).compared == [rig, other]
}
