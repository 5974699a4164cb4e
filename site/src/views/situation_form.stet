// Where the trainer sets the vehicle, its damage, its cargo, the way in and who's out on a call.
import ../lesson
import ../towing/cargo { Cargo, Stowage, heaviest_load, load_step, tallest_box }
import ../towing/fleet { Truck }
import ../towing/puzzles { Puzzle }
import ../towing/situation {
  Facing, Fault, Place, Room, Situation, Trip, highest_roof, lowest_roof,
}
import ../towing/vehicles { Vehicle }
import ../words/story { story }
import ../words/units { feet, inches, pounds }

fn change_to(situation: Situation, gesture: Str = "") {
  lesson.take_step(:set_situation(situation), gesture)
}

fn set_cargo(cargo: Cargo, gesture: Str = "") {
  change_to(Situation { ..lesson.situation, cargo }, gesture)
}

fn set_fault(fault: Fault, is_present: Bool) {
  var changed = lesson.situation
  if is_present { changed.faults.add(fault) } else { changed.faults.swap_remove(fault) }
  lesson.take_step(:set_situation(changed))
}

fn set_out(truck: Truck, is_out: Bool) {
  var changed = lesson.situation
  if is_out { changed.out.add(truck) } else { changed.out.swap_remove(truck) }
  lesson.take_step(:set_situation(changed))
}

pub view SituationForm() {
  // No control here does anything but set the situation, and that never swaps her equipment.
  claim before lesson.take_step(step, _) { step is :set_situation(_) }

  <section class="situation" aria-labelledby="situation-title">
    <header>
      <h2 id="situation-title">"The situation"</h2>
      <div class="puzzles" role="group" aria-label="Puzzles">
        for puzzle in Puzzle.all {
          <button
            aria-pressed={puzzle.situation() == lesson.situation.job()}
            on.click={change_to(Situation { ..puzzle.situation(), out: lesson.situation.out })}
          >
            {puzzle.label}
          </button>
        }
      </div>
    </header>
    <p class="story">{story(lesson.situation)}</p>
    <div class="settings">
      <VehicleAndAccess/>
      <CargoFields/>
      <Damage/>
      <TrucksOut/>
    </div>
  </section>
}

view VehicleAndAccess() {
  now = lesson.situation

  <div class="fields">
    <label class="vehicle">
      "Vehicle"
      <select value={now.vehicle} on.change={change_to(Situation { ..now, vehicle: value })}>
        for vehicle in Vehicle.all {
          <option value={vehicle.name}>"{vehicle.label}, {vehicle.drive.label}"</option>
        }
      </select>
    </label>
    <label>
      "Where"
      <select value={now.place} on.change={change_to(Situation { ..now, place: value })}>
        for place in Place.all { <option value={place.name}>{place.label}</option> }
      </select>
    </label>
    <label>
      if now.place == :garage { "Roof: {feet(now.roof)}" } else { "Roof: none" }
      <input
        type="range"
        aria-label="Roof height in inches"
        min={lowest_roof}
        max={highest_roof}
        disabled={now.place != :garage}
        value={now.roof}
        on.input={change_to(Situation { ..now, roof: value }, "roof")}
      />
    </label>
    <label>
      "Parked"
      <select value={now.facing} on.change={change_to(Situation { ..now, facing: value })}>
        for facing in Facing.all { <option value={facing.name}>{facing.label}</option> }
      </select>
    </label>
    <label>
      "Approach"
      <select value={now.room} on.change={change_to(Situation { ..now, room: value })}>
        for room in Room.all { <option value={room.name}>{room.label}</option> }
      </select>
    </label>
    <label>
      "Trip"
      <select value={now.trip} on.change={change_to(Situation { ..now, trip: value })}>
        for trip in Trip.all { <option value={trip.name}>{trip.label}</option> }
      </select>
    </label>
  </div>
}

view CargoFields() {
  now = lesson.situation.cargo

  <div class="fields" role="group" aria-label="What it carries">
    <label class="load">
      "Load: {if now.load == 0 { "none" } else { pounds(now.load) }}"
      <input
        type="range"
        aria-label="Load in pounds"
        min="0"
        max={heaviest_load}
        step={load_step}
        value={now.load}
        on.input={set_cargo(Cargo { ..now, load: value }, "load")}
      />
    </label>
    <label>
      "Load's place"
      <select value={now.stowage} on.change={set_cargo(Cargo { ..now, stowage: value })}>
        for stowage in Stowage.all { <option value={stowage.name}>{stowage.label}</option> }
      </select>
    </label>
    <label>
      "Roof box: {if now.box == 0 { "none" } else { inches(now.box) }}"
      <input
        type="range"
        aria-label="Roof box in inches"
        min="0"
        max={tallest_box}
        value={now.box}
        on.input={set_cargo(Cargo { ..now, box: value }, "box")}
      />
    </label>
  </div>
}

view Damage() {
  <div class="ticks" role="group" aria-labelledby="damage-title">
    <span id="damage-title">"Damage"</span>
    for fault in Fault.all {
      <label>
        <input
          type="checkbox"
          checked={lesson.situation.has(fault)}
          on.change={set_fault(fault, checked)}
        />
        {fault.label}
      </label>
    }
  </div>
}

view TrucksOut() {
  <div class="ticks trucks" role="group" aria-labelledby="out-title">
    <span id="out-title">"Out on a call"</span>
    for truck in Truck.all {
      <label>
        <input
          type="checkbox"
          checked={lesson.situation.is_out(truck)}
          on.change={set_out(truck, checked)}
        />
        {truck.label}
      </label>
    }
  </div>
}
