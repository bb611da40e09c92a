// What the dispatcher should do next.
import ./call { Call }
import ./lineup { best }
import ./questions { Question }
import ./reasons { doubts }
import ./suggestion { is_useful, next_question, question_to_revisit }
import ./truck { Truck }
import ./verdict { judge }

pub type Step = ask(Question) | send(Truck) | revisit(Question) | dead_end

pub fn next_step(trucks: [Truck], call: Call) -> Step {
  spec has_nothing_to_ask = next_question(trucks, call) is none

  claim never panics
  claim terminates
  claim match result {
    :ask(question) => next_question(trucks, call) == question
    :send(truck) => has_nothing_to_ask and best(trucks, call) == truck
    :revisit(question) => has_nothing_to_ask
      and best(trucks, call) is none
      and question_to_revisit(trucks, call) == question
    :dead_end => has_nothing_to_ask
  }

  // Nobody is turned away while some truck might help, or kept on the line when none can.
  claim (result is :dead_end) == every truck in trucks { judge(truck, call) == :ruled_out }

  // When the asking stops, any maybes that are left hang only on what the caller isn't sure of.
  claim if result is not :ask(_) {
    every truck in trucks {
      every question in doubts(truck, call) { call.answer(question) is some(:not_sure(_)) }
    }
  }

  prove every question: Question {
    if is_useful(trucks, call, question) {
      any truck in trucks { judge(truck, call) == :might_work }
    } else {
      every truck in trucks { not doubts(truck, call).has(question) }
    }
  } by {
    suggestion.usefulness_follows_the_maybes(trucks, call, question)
  }

  if next_question(trucks, call) is some(question) { return :ask(question) }
  if best(trucks, call) is some(truck) { return :send(truck) }
  if question_to_revisit(trucks, call) is some(question) { return :revisit(question) }

  prove every question: Question {
    if call.fact(question) is none { not is_useful(trucks, call, question) }
  }

  prove every truck in trucks { doubts(truck, call).first() is none }
  :dead_end
}
