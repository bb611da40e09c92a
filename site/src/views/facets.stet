// Every question, with its choices and their counts.
import widgets/dialog
import ../desk
import ../dispatch
import ../rules/call { Answer, answers_to }
import ../rules/questions { Question }
import ./marks { Counts, CountsKey, QuestionIcon }
import ./training { AskCaller }

// The style sheet shows the column on a wide screen, and the button on a narrow one.
pub view Facets() {
  var is_in_sheet = false

  <button class="all-questions primary" on.click={@is_in_sheet = true}>
    "All questions ({desk.current.given().size} of {Question.all.size} answered)"
  </button>
  if @is_in_sheet {
    <dialog.Sheet
      side={:bottom}
      class="facet-sheet"
      aria-label="All questions"
      on.close={@is_in_sheet = false}
    >
      <FacetList/>
      <footer>
        <button class="primary" on.click={@is_in_sheet = false}>"Show the trucks"</button>
      </footer>
    </dialog.Sheet>
  } else {
    <FacetList/>
  }
}

view FacetList() {
  <aside class="facets" aria-label="The caller's answers">
    <header>
      // In the sheet, the focus starts here, so that the key to the counts is in sight.
      <h2 tabindex="-1">"The caller's answers"</h2>
      <p class="muted">"Beside each is how the fleet would sort:"</p>
      <CountsKey/>
    </header>
    for question in Question.all { <Facet question={question}/> }
  </aside>
}

view Facet(question: Question) {
  is_suggested = dispatch.suggested == question

  <fieldset id="facet-{question.name}" class="facet" class.suggested={is_suggested} tabindex="-1">
    <legend><QuestionIcon question={question}/>{question.wording}</legend>
    if is_suggested {
      <span class="corner flag">"Ask next"</span>
    } else if desk.current.answer(question) is not none {
      <button
        class="link corner"
        aria-label="Clear {question.topic.lower_ascii()}"
        on.click={desk.clear(question)}
      >
        "Clear"
      </button>
    }
    if desk.current.workaround(question) is some(way) {
      <p class="arranged"><b>{way.status}</b></p>
    }
    <AskCaller question={question}/>
    for i, answer in answers_to(question) key i {
      <Choice answer={answer} counts_id="counts-{question.name}-{i}"/>
    }
  </fieldset>
}

view Choice(answer: Answer, counts_id: HtmlName) {
  question = answer.question()

  <label class="choice">
    <input
      type="radio"
      name="answer-{question.name}"
      aria-label={answer.full_label()}
      aria-describedby={counts_id}
      checked={desk.current.answer(question) == answer}
      on.change={desk.record(answer)}
    />
    <span>{answer.label()}</span>
    <Counts answer={answer} id={counts_id}/>
  </label>
}
