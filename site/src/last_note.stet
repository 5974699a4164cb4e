// Which note "Copy in my last note" gives. This is the whole of README.md's rule, "The last note".
import storage
import ./lesson

// Its key is from when all sheets shared one note, which so became the last.
live saved = storage.slot<Text>("trainers_note", "", area: :unsent)

pub live words = @saved.value

type Edit = writing | shortening | erasing

// `input_type` is the browser's name for what she did. Typing and pasting are writing, even if
// they leave just a part of the earlier note. A phone's keyboard and Undo don't say when they
// delete, so any other edit goes by the words.
fn kind_of_edit(before: Str, after: Str, input_type: Str) -> Edit {
  if after.is_blank() { return :erasing }
  if input_type is "insertText" | "insertFromPaste" { return :writing }
  if is_cut_from(after, before) { :shortening } else { :writing }
}

// Deletions in a row on one open sheet, which count as one erasure if they end in a blank note.
// `left` is what remains of that note.
data Deletions { last_note_before: Text, left: Text }

var deletions: Deletions? = none

// She has changed a sheet's note from `before` to `after`.
pub fn follow_edit(before: Text, after: Text, input_type: Str) {
  // Another tab's writing ends the deletions in this one.
  so_far = if @deletions?.left == before and before == @words { @deletions } else { none }

  match kind_of_edit(before, after, input_type) {
    :writing => {
      @saved.set(after)
      @deletions = none
    }
    :shortening => {
      @deletions = Deletions { last_note_before: so_far?.last_note_before else @words, left: after }
      @saved.set(after)
    }
    :erasing => {
      if so_far is some(erasure) { @saved.set(erasure.last_note_before) }
      @deletions = none
    }
  }
}

// A note that she shortened is written once its sheet closes, whatever she does to it later. Back
// closes a sheet without telling any handler, so this watches which sheet is open.
task end_deletions_when_the_sheet_closes {
  restart on lesson.sheet, lesson.situation

  @deletions = none
}

// Whether taking one stretch out of `whole` leaves this part.
fn is_cut_from(part: [u8], whole: [u8]) -> Bool {
  if part.size > whole.size { return false }
  var alike = 0
  while alike < part.size and part[alike] == whole[alike] { alike += 1 }
  whole.ends_with(part[alike..])
}

test is_cut_from {
  "Go", "Go slow"         => true
  "slow", "Go slow"       => true
  "Go now", "Go slow now" => true
  "é", "èé"               => true
  "slow", "Go slow now"   => false
  "Chock", "Go slow"      => false
  "Go, Go", "Go"          => false
}

test kind_of_edit {
  "Go slow", "Go", "deleteWordBackward"    => :shortening
  "Go slow", "Go", "insertCompositionText" => :shortening
  "Go slow", "Go", "insertFromPaste"       => :writing
  "Go slow", "G", "insertText"             => :writing
  "Go", "Go slow", "historyUndo"           => :writing
  "Go slow", " ", "insertText"             => :erasing
}
