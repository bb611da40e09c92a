// A call as it's written in the page's address, such as "battery.unsure-drive.riders-4.taxi".
import ./call { Answer, Call, Workaround, answers_to }
import ./questions { Question }

pub fn write(call: Call) -> Text {
  claim every answer: Answer {
    result.parts('.').has(word_for(answer)) == (call.answer(answer.question()) == answer)
  }

  claim every way: Workaround { result.parts('.').has(word_for_way(way)) == call.has(way) }

  words = call.given().map(word_for) + call.arranged().map(word_for_way)
  proof words_differ()
  prove every answer: Answer { words.has(word_for(answer)) == call.given().has(answer) }
  words.join(".")
}

// Anyone can edit an address. A word that means nothing is skipped, so its question stays open.
// So is a workaround that the answers don't allow.
pub fn read(text: Str) -> Call {
  claim never panics
  claim terminates
  claim every question: Question {
    if result.answer(question) is some(answer) { text.parts('.').has(word_for(answer)) }
  }

  claim every answer: Answer {
    if text.parts('.').has(word_for(answer)) { result.answer(answer.question()) is not none }
  }

  claim every way: Workaround {
    result.has(way) == (text.parts('.').has(word_for_way(way)) and result.can_arrange(way))
  }

  words = text.split('.').list()
  ways = Workaround.all.filter(way => words.has(word_for_way(way)))
  Call.of(words.filter_map(word => answer_for(word))).arranging(ways)
}

// Each answer that's picked goes through the address, so the counts' promise rests on this.
pub proof fn a_call_reads_back(call: Call) {
  claim every question: Question { read(write(call)).answer(question) == call.answer(question) }
  claim every way: Workaround { read(write(call)).has(way) == call.has(way) }
}

proof fn words_differ() {
  claim every a: Answer {
    every b: Answer {
      if word_for(a) == word_for(b) { a == b }
    }
  }
}

fn answer_for(word: Str) -> Answer? {
  claim every answer: Answer { (result == answer) == (word_for(answer) == word) }

  proof words_differ()
  Question.all.flat_map(answers_to).first_where(answer => word_for(answer) == word)
}

fn word_for(answer: Answer) -> Text {
  claim not result.is_empty() and not result.has('.')

  match answer {
    :known(:trouble(trouble)) => trouble.name
    :known(:vehicle(vehicle)) => vehicle.name
    :known(:ceiling(ceiling)) => ceiling.name
    :known(:ground(ground)) => ground.name
    :known(:wheels(wheels)) => wheels.name
    :known(:drive(drive)) => drive.name
    :known(:riders(riders)) => "riders-{riders.count}"
    :not_sure(question) => "unsure-{question.name}"
  }
}

fn word_for_way(way: Workaround) -> Text {
  claim not result.is_empty() and not result.has('.')
  claim every answer: Answer { result != word_for(answer) }

  way.name
}
