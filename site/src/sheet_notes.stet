// The trainer's notes, one for each sheet. The browser keeps them, and its tabs share them.
import storage
import ./last_note
import ./link { sheet_key }
import ./towing/rig { Rig }
import ./towing/situation { Situation }

// Each note is saved by itself, so two tabs that write on different sheets can't undo each other.
live saved = storage.records<Text>("sheet_notes")

// Until they're read, a sheet that has a note would seem to have none.
pub live is_loading = @saved.is_loading

pub fn note_on(situation: Situation, rig: Rig) -> Text {
  @saved.all.get(sheet_key(situation, rig)) else ""
}

// `input_type` is the browser's name for how she changed the note.
pub fn write_note(situation: Situation, rig: Rig, words: Text, input_type: Str) {
  last_note.follow_edit(note_on(situation, rig), words, input_type)
  sheet = sheet_key(situation, rig)
  if words.is_empty() { @saved.remove(sheet) } else { @saved.set(sheet, words) }
}

pub fn copy_in_last_note(situation: Situation, rig: Rig) {
  write_note(situation, rig, last_note.words, "insertFromPaste")
}
