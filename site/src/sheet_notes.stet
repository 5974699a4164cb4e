// The trainer's notes, one for each sheet. The browser keeps them, and its tabs share them.
import storage
import ./link { sheet_key }
import ./towing/rig { Rig }
import ./towing/situation { Situation }

// Each note is saved by itself, so two tabs that write on different sheets can't undo each other.
live saved = storage.records<Text>("sheet_notes")

// Until they're read, a sheet that has a note would seem to have none.
pub live is_loading = @saved.is_loading

// The last note that she wrote. Its key is from when all sheets shared one note, which so became
// the last.
live last = storage.slot<Text>("trainers_note", "", area: :unsent)

pub live last_note = @last.value

// A run of deletions, which may yet erase a note. `left` is what remains of that note.
data Deletions { last_note_before: Text, left: Text }

var deletions: Deletions? = none

// A note that she left shorter has been written, whatever she does to it later.
pub fn end_deletions() { @deletions = none }

pub fn note_on(situation: Situation, rig: Rig) -> Text {
  @saved.all.get(sheet_key(situation, rig)) else ""
}

// Typing and pasting are insertions, even if what they leave is part of the earlier note.
pub fn write_note(situation: Situation, rig: Rig, words: Text, is_insertion: Bool) {
  update_last(note_on(situation, rig), words, is_insertion)
  sheet = sheet_key(situation, rig)
  if words.is_empty() { @saved.remove(sheet) } else { @saved.set(sheet, words) }
}

// Erasing a note isn't writing one, so even a letter at a time, it leaves the last note as it was.
fn update_last(earlier: Text, words: Text, is_insertion: Bool) {
  // The run is over if another tab has written since.
  run = if @deletions?.left == earlier and earlier == @last_note { @deletions } else { none }
  end_deletions()

  if words.is_blank() {
    if run is some(erasure) { @last.set(erasure.last_note_before) }
    return
  }

  if is_cut_from(words, earlier) and not is_insertion {
    @deletions = Deletions { last_note_before: run?.last_note_before else @last_note, left: words }
  }

  @last.set(words)
}

// Whether taking one stretch out of `whole` leaves these words. A phone's keyboard and Undo don't
// say when they delete, so this goes by the words.
fn is_cut_from(words: [u8], whole: [u8]) -> Bool {
  if words.size > whole.size { return false }
  var alike = 0
  while alike < words.size and words[alike] == whole[alike] { alike += 1 }
  whole.ends_with(words[alike..])
}

test is_cut_from {
  "Go", "Go slow"         => true
  "slow", "Go slow"       => true
  "Go now", "Go slow now" => true
  "é", "èé"               => true
  "slow", "Go slow now"   => false
  "Chock", "Go slow"      => false
  "Go, Go", "Go"          => false
}
