// When a number that's being typed to call back is dropped, so that no caller inherits another's.
//
// The number is kept by the hold's form, so it goes whenever the form does, as on a new call. It's
// also dropped by "Reopen", Back and Forward, which can change the caller while the form stays.

// The hold's form has this as its key, so it starts empty each time that this goes up.
pub var times_dropped = 0

var is_next_back_from_truck = false

pub fn note_reopened_call() { @times_dropped += 1 }

// Closing a truck may take the browser Back, but only to the call that it was opened from.
pub fn note_closed_truck(is_going_back: Bool) { @is_next_back_from_truck = is_going_back }

// An address doesn't say whose call it is, so any other Back or Forward could lead to anyone's.
task drop_on_back_or_forward {
  loop {
    await Window.wait_for(["popstate"])
    if not @is_next_back_from_truck { @times_dropped += 1 }
    @is_next_back_from_truck = false
  }
}
