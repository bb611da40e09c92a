// The dispatcher's desk, which has all of the page's state.
import ./rules/call { Answer, Call }
import ./rules/questions { Question }

pub var current = Call()

pub fn record(answer: Answer) { @current = @current.after(answer) }

pub fn clear(question: Question) { @current = @current.without(question) }

pub fn start_new_call() { @current = Call() }
