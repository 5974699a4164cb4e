// The trainer's notes, one for each sheet. The browser keeps them, and its tabs share them.
import storage
import ./last_note
import ./link { Link, read_rig, write_cargo, write_job, write_rig }
import ./towing/cargo { Cargo, Stowage }
import ./towing/fleet { Truck }
import ./towing/rig { Rig }
import ./towing/situation { Fault, RoofHeight, Situation, lowest_roof }

// Each note is saved by itself, so two tabs that write on different sheets can't undo each other.
live saved = storage.records<Text>("sheet_notes")

// Until they're read, a sheet that has a note would seem to have none.
pub live is_loading = @saved.is_loading

pub fn note_on(situation: Situation, rig: Rig) -> Text {
  @saved.all.get(sheet_key(situation, rig)) else ""
}

// `input_type` is the browser's name for how she changed the note.
pub fn write_note(situation: Situation, rig: Rig, words: Text, input_type: Str) {
  last_note.follow_edit(note_on(situation, rig), words, input_type)
  sheet = sheet_key(situation, rig)
  if words.is_empty() { @saved.remove(sheet) } else { @saved.set(sheet, words) }
}

pub fn copy_in_last_note(situation: Situation, rig: Rig) {
  write_note(situation, rig, last_note.words, "insertFromPaste")
}

// The name under which a sheet's note is saved, so a change here would lose her notes. The roof
// counts only in a garage, the load's place only when there's a load, and who's out never.
fn sheet_key(situation: Situation, rig: Rig) -> Text {
  roof = if situation.place == :garage { situation.roof } else { lowest_roof }
  key = "{write_job(Situation { ..situation, roof })}-{write_rig(rig)}"
  cargo = situation.cargo
  if cargo.is_empty() { return key }
  "{key}-{write_cargo(if cargo.load == 0 { Cargo { box: cargo.box } } else { cargo })}"
}

// A slip here would hide her notes for as long as a truck was out.
pub proof fn ticks_move_no_note(situation: Situation, out: Set<Truck>, rig: Rig) {
  claim sheet_key(Situation { ..situation, out }, rig) == sheet_key(situation, rig)
}

expect sheet_key(
  Situation { vehicle: :wagon, faults: Set.of([Fault.flat, Fault.brake]) },
  Rig { truck: :mule, end: :rear, dollies: :heavy },
) == "wagon.street.78.clear.wide.town.brake.flat-mule.rear.heavy.without.without"

test "a sheet's key tells which rig and job it's for, and only a garage has a roof" (
  situation: Situation,
  rig: Rig,
  roof: RoofHeight,
) {
  key = sheet_key(situation, rig)
  (job, some(rest)) = key.cut('-') else panic("a key has two parts or three")
  (gear, cargo) = rest.cut('-')
  parts = Link { job, cargo: cargo else "", rig: gear, compare: "" }
  var back = parts.plan()?.situation else panic("a key can be read")
  if back.cargo.load == 0 { back.cargo.stowage = situation.cargo.stowage }
  expect read_rig(gear) == rig
    and Situation { ..back, roof } == Situation { ..situation.job(), roof }
  expect (sheet_key(Situation { ..situation, roof }, rig) == sheet_key(situation, rig))
    == (situation.place != :garage or roof == situation.roof)
}

test "a load's place tells sheets apart only when there's a load" (situation: Situation, rig: Rig) {
  var moved = situation
  for stowage in Stowage.all {
    moved.cargo.stowage = stowage
    expect (sheet_key(moved, rig) == sheet_key(situation, rig))
      == (situation.cargo.load == 0 or stowage == situation.cargo.stowage)
  }
}

test "the trucks that are out don't tell sheets apart" (situation: Situation, rig: Rig) {
  expect sheet_key(situation, rig) == sheet_key(situation.job(), rig)
}
