// The trainer's notes, one for each sheet. The browser keeps them, and its tabs share them.
import storage
import ./link { sheet_key }
import ./towing/rig { Rig }
import ./towing/situation { Situation }

// Each note is saved by itself, so two tabs that write on different sheets can't undo each other.
live saved = storage.records<Text>("sheet_notes")

// Until they're read, a sheet that has a note would seem to have none.
pub live is_loading = @saved.is_loading

// The last note that she wrote. Its key is from when all sheets shared one note, which so became
// the last.
live last = storage.slot<Text>("trainers_note", "", area: :unsent)

pub live last_note = @last.value

// What the last note was before her current run of deletions.
var before_erasing: Text? = none

pub fn note_on(situation: Situation, rig: Rig) -> Text {
  @saved.all.get(sheet_key(situation, rig)) else ""
}

pub fn write_note(situation: Situation, rig: Rig, words: Text) {
  update_last(note_on(situation, rig), words)
  sheet = sheet_key(situation, rig)
  if words.is_empty() { @saved.remove(sheet) } else { @saved.set(sheet, words) }
}

// Erasing a note isn't writing one, so even a letter at a time, it leaves the last note as it was.
fn update_last(earlier: Text, words: Text) {
  if words.size >= earlier.size {
    @before_erasing = none
  } else if @before_erasing is none or earlier != @last_note {
    @before_erasing = @last_note
  }

  if not words.is_blank() {
    @last.set(words)
  } else if @before_erasing is some(whole) {
    @last.set(whole)
  }
}
