// The board as it's saved in the browser, where every tab shares it.
import storage
import widgets/toasts
import ./rules/board { Board }

const board_key = "board"

live slot = storage.slot(board_key, Board(), shows_notice: false)

pub live value = @slot.value

// If the saved text is damaged while the page is open, the slot keeps its last good board.
pub live is_unsaved = @slot.has_failed or (@slot.is_unreadable and @slot.found is not none)

type Refused {}

// Tries a change on the newest saved board, which this tab may not have drawn yet. If it's refused,
// this tells the dispatcher and returns false.
pub fn change(attempt: pure fn(edit Board) -> Bool) -> Bool {
  look_for_other_saves()
  if @is_overtaken {
    toasts.show("Another tab has changed the board. Note what's here, and reload.", kind: :error)
    return false
  }

  // A refusal is a failure, so that the slot doesn't try to save a board that hasn't changed.
  @slot.change(it => if not attempt(edit it) { fail Refused {} }) catch _ {
    toasts.show("The board had changed, so that wasn't done.", kind: :error)
    return false
  }

  true
}

// Whether another tab has saved since this one failed to. The slot then neither takes that tab's
// board nor says that there is one, so this tab compares the saved text with what it last saw.
var is_overtaken = false
var last_seen: Text? = none

// Declaring the watch is what starts it, so there's nothing to read.
live _watch = storage.watch(board_key, on.outside_change: look_for_other_saves())

fn look_for_other_saves() {
  text = Storage.get(:local, board_key)
  @is_overtaken = @slot.has_failed and (@is_overtaken or text != @last_seen)
  @last_seen = text
}
