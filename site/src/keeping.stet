// How the town and the puzzles both look after what the player has made.
import json { Json }
import storage
import extra/undo
import ./news

pub fn new_history<T>() -> undo.History<T> { undo.History<T>.new(max_steps: 200) }

// Watches over a slot, so that no move writes over something that the player hasn't seen. It only
// reads, and the slot's owner does the writing. `subject` is what a message calls the thing saved.
pub helper keeper<T: Json + Copy + Owned>(slot: storage.slot<T>, subject: Str) {
  var is_loss_dismissed = false

  // The player is told for as long as a fresh start stands in for a save that can't be read.
  pub live reports_loss = slot.is_unreadable and slot.found is none and not @is_loss_dismissed

  pub fn dismiss_loss() { @is_loss_dismissed = true }

  // Reads the newest save, and returns true if it has only now turned out to be unreadable. Writing
  // over it at once would leave the player untold.
  pub fn discovers_loss() -> Bool {
    was_reported = @reports_loss
    slot.read_again()
    @reports_loss and not was_reported
  }

  // Whether a move on this part of the save may be written. A tab that was asleep hasn't heard what
  // the others saved. Its move was meant for tiles that are gone, so it catches up instead.
  pub fn allows_move<Part: Equal>(part_of: fn(T) -> Part) -> Bool {
    seen = part_of(slot.value)
    if discovers_loss() { return false }
    if part_of(slot.value) != seen {
      news.show("{subject} was changed in another tab. Have a look, and then try again.")
      return false
    }

    true
  }
}
