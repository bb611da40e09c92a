// Every question, with its choices and their counts.
import ../desk
import ../rules/call { Answer, answers_to }
import ../rules/questions { Question }
import ./marks { Counts, CountsKey, QuestionIcon }

pub view Facets() {
  <aside class="facets" aria-label="The caller's answers">
    <header>
      <h2>"The caller's answers"</h2>
      <p class="muted">"Beside each is how the fleet would sort:"</p>
      <CountsKey/>
    </header>
    for question in Question.all { <Facet question={question}/> }
  </aside>
}

view Facet(question: Question) {
  is_suggested = desk.suggested == question

  <fieldset id="facet-{question.name}" class="facet" class.suggested={is_suggested} tabindex="-1">
    <legend><QuestionIcon question={question}/>{question.wording}</legend>
    if is_suggested {
      <span class="corner flag">"Ask next"</span>
    } else if desk.current.answer(question) is not none {
      <button
        class="link corner"
        aria-label="Clear {question.topic.lower_ascii()}"
        on.click={desk.clear(question)}
      >
        "Clear"
      </button>
    }
    for i, answer in answers_to(question) key i {
      <Choice answer={answer} counts_id="counts-{question.name}-{i}"/>
    }
  </fieldset>
}

view Choice(answer: Answer, counts_id: HtmlName) {
  question = answer.question()

  <label class="choice">
    <input
      type="radio"
      name="answer-{question.name}"
      aria-label={
        if answer is :not_sure(_) { "{question.topic}: Not sure" } else { answer.label() }
      }
      aria-describedby={counts_id}
      checked={desk.current.answer(question) == answer}
      on.change={desk.record(answer)}
    />
    <span>{answer.label()}</span>
    <Counts answer={answer} id={counts_id}/>
  </label>
}
