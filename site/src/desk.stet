// The dispatcher's desk, which has all of the page's state.
import ./rules/call { Answer, Call }
import ./rules/fleet
import ./rules/questions { Question }
import ./rules/suggestion

pub var current = Call()
pub live suggested = suggestion.next_question(fleet.trucks, @current)

pub fn record(answer: Answer) { @current = @current.after(answer) }

pub fn clear(question: Question) { @current = @current.without(question) }

pub fn start_new_call() { @current = Call() }
