// What the dispatcher should do next.
import ./call { Call }
import ./lineup { best, must_wait }
import ./questions { Question }
import ./reasons { doubts }
import ./suggestion { is_useful, next_question, question_to_revisit }
import ./truck { Truck }
import ./verdict { judge }

pub type Step = ask(Question) | send(Truck) | revisit(Question) | all_busy | dead_end

pub fn next_step(trucks: [Truck], free: [Truck], call: Call) -> Step {
  require every truck in free { trucks.has(truck) }

  spec has_nothing_to_ask = next_question(trucks, call) is none
  spec has_free_hope = any truck in free { judge(truck, call) != :ruled_out }

  claim never panics
  claim terminates
  claim match result {
    :ask(question) => next_question(trucks, call) == question
    :send(truck) => has_nothing_to_ask and best(free, call) == truck
    :revisit(question) if has_free_hope => has_nothing_to_ask
      and best(free, call) is none
      and question_to_revisit(free, call) == question
    :revisit(question) => has_nothing_to_ask
      and best(trucks, call) is none
      and question_to_revisit(trucks, call) == question
    :all_busy => has_nothing_to_ask and not has_free_hope and must_wait(trucks, free, call)
    :dead_end => has_nothing_to_ask
  }

  // Nobody is turned away while some truck might help, or kept on the line when none can.
  claim (result is :dead_end) == every truck in trucks { judge(truck, call) == :ruled_out }

  // When the asking stops, any maybes that are left hang only on what the caller isn't sure of.
  claim if result is not :ask(_) {
    every truck in trucks {
      every question in doubts(truck, call) { call.answer(question) is some(:not_sure(_)) }
    }
  }

  prove every question: Question {
    if is_useful(trucks, call, question) {
      any truck in trucks { judge(truck, call) == :might_work }
    } else {
      every truck in trucks { not doubts(truck, call).has(question) }
    }
  } by {
    suggestion.usefulness_follows_the_maybes(trucks, call, question)
  }

  prove every question: Question {
    if is_useful(free, call, question) {
      any truck in free { judge(truck, call) == :might_work }
    } else {
      every truck in free { not doubts(truck, call).has(question) }
    }
  } by {
    suggestion.usefulness_follows_the_maybes(free, call, question)
  }

  if next_question(trucks, call) is some(question) { return :ask(question) }
  if best(free, call) is some(truck) { return :send(truck) }
  if question_to_revisit(free, call) is some(question) { return :revisit(question) }

  prove every question: Question {
    if call.fact(question) is none {
      every truck in free { not doubts(truck, call).has(question) }
    }
  }

  prove every truck in free { doubts(truck, call).first() is none }
  if must_wait(trucks, free, call) { return :all_busy }
  if question_to_revisit(trucks, call) is some(question) { return :revisit(question) }

  prove every question: Question {
    if call.fact(question) is none { not is_useful(trucks, call, question) }
  }

  prove every truck in trucks { doubts(truck, call).first() is none }
  :dead_end
}
