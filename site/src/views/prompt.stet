// The question to ask next, or what to do when there's none.
import ../desk
import ../rules/call { Answer, answers_to }
import ../rules/fleet
import ../rules/lineup
import ../rules/questions { Question }
import ../rules/suggestion
import ../rules/wording
import ./details { Script }
import ./marks { Counts, CountsKey, QuestionIcon }

pub view Prompt() {
  <section
    class="prompt"
    class.asking={desk.suggested is not none}
    aria-label="What to ask"
    tabindex="-1"
  >
    if desk.suggested is some(question) {
      <Asking key={question} question={question} lead="Ask next"/>
    } else if suggestion.question_to_revisit(fleet.trucks, desk.current) is some(question) {
      <Asking key={question} question={question} lead="They weren't sure. Help them check"/>
    } else {
      <Finished/>
    }
  </section>
}

view Asking(question: Question, lead: Str) {
  <p class="eyebrow"><QuestionIcon question={question}/>{lead}</p>
  <h2>"“{question.wording}”"</h2>
  <p class="payoff">{wording.payoff(fleet.trucks, desk.current, question)}</p>
  <div class="replies">
    for i, answer in answers_to(question) key i {
      <Reply answer={answer} counts_id="reply-counts-{i}"/>
    }
  </div>
  <CountsKey/>
  <p class="tip muted">{wording.tip(question)}</p>
}

view Reply(answer: Answer, counts_id: HtmlName) {
  <button
    aria-label="Answer: {answer.label()}"
    aria-describedby={counts_id}
    disabled={desk.current.answer(answer.question()) == answer}
    on.click={desk.record(answer)}
  >
    {answer.label()}
    <Counts answer={answer} id={counts_id}/>
  </button>
}

view Finished() {
  certain = lineup.group(fleet.trucks, desk.current, :will_work)

  <p class="eyebrow">"Nothing more to ask"</p>
  if certain.first() is some(best) {
    <h2>"{certain.size.with_noun("truck", "trucks")} will work."</h2>
    <p>"No maybes are left, so no other question would change that."</p>
    <Script truck={best}/>
  } else {
    <h2>"No truck can do this one."</h2>
    <p>
      "See whether an answer can be changed. A taxi could take the riders, or a car that rolls could be pushed out to the street. The counts beside the answers show what would help."
    </p>
  }
}
