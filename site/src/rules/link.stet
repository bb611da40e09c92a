// A call as it's written in the page's address, such as "battery.car.unsure-drive".
import ./call { Answer, Call, answers_to }
import ./questions { Question }

pub fn write(call: Call) -> Text { call.given().map(word_for).join(".") }

// Anyone can edit an address. A word that means nothing is skipped, so its question stays open.
pub fn read(text: Str) -> Call {
  answers = Question.all.flat_map(answers_to)
  words = text.split('.').list()
  Call.of(words.filter_map(word => answers.first_where(answer => word_for(answer) == word)))
}

fn word_for(answer: Answer) -> Text {
  match answer {
    :known(:trouble(trouble)) => trouble.name
    :known(:vehicle(vehicle)) => vehicle.name
    :known(:ceiling(ceiling)) => ceiling.name
    :known(:ground(ground)) => ground.name
    :known(:wheels(wheels)) => wheels.name
    :known(:drive(drive)) => drive.name
    :known(:riders(riders)) => "riders-{riders.count}"
    :not_sure(question) => "unsure-{question.name}"
  }
}
