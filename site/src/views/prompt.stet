// The question to ask next, or what to do when there's none.
import ../desk
import ../dispatch
import ../rules/call { Answer, answers_to }
import ../rules/fleet
import ../rules/lineup
import ../rules/questions { Question }
import ../rules/truck { Truck }
import ../rules/verdict { Verdict }
import ../rules/wording
import ../rules/workarounds { WayOut }
import ./holding { Hold }
import ./marks { Counts, CountsKey, GroupSizes, QuestionIcon }
import ./offer { Offer }
import ./training { CallerSays }

pub view Prompt() {
  <section
    class="prompt"
    class.asking={dispatch.suggested is not none}
    aria-label="What to ask"
    tabindex="-1"
  >
    <p class="sr-only" role="status">
      if dispatch.suggested is some(next) { "Ask next: {next.wording}" }
    </p>
    <Arranged/>
    match dispatch.advice {
      :ask(question) => <Asking key={question} question={question} lead="Ask next"/>
      :send(best) => <Ready best={best}/>
      :revisit(question) => <Revisiting question={question}/>
      :all_busy => <AllBusy/>
      :dead_end => <DeadEnd/>
    }
    <Hold/>
  </section>
}

view Arranged() {
  for way in desk.current.arranged() {
    <p class="arranged">
      <b>{way.status}</b>
      <button class="link" on.click={desk.call_off(way)}>"Call off the {way.name}"</button>
    </p>
  }
}

view Asking(question: Question, lead: Str) {
  <p class="eyebrow"><QuestionIcon question={question}/>{lead}</p>
  <h2>"“{question.wording}”"</h2>
  <p class="payoff">{wording.payoff(fleet.trucks, desk.current, question)}</p>
  <CallerSays question={question}/>
  <Replies question={question}/>
  <CountsKey/>
  <p class="tip muted">{wording.tip(question)}</p>
}

view Revisiting(question: Question) {
  live ways = workarounds.ways_out(dispatch.free, desk.current, :certain)

  <Asking key={question} question={question} lead="They weren't sure. Help them check"/>
  if desk.caller is none and not @ways.is_empty() {
    <p>"Or the situation could be changed:"</p>
    <WayButtons ways={@ways}/>
  }
}

view Replies(question: Question) {
  <div class="replies">
    for i, answer in answers_to(question) key i {
      <Reply answer={answer} counts_id="reply-counts-{i}"/>
    }
  </div>
}

view Reply(answer: Answer, counts_id: HtmlName) {
  <button
    aria-label="Answer: {answer.label()}"
    aria-describedby={counts_id}
    disabled={desk.current.answer(answer.question()) == answer}
    on.click={desk.record(answer)}
  >
    {answer.label()}
    <Counts answer={answer} id={counts_id}/>
  </button>
}

view Ready(best: Truck) {
  certain = lineup.group(fleet.trucks, desk.current, :will_work).size

  <p class="eyebrow">"Nothing more to ask"</p>
  <h2>"{certain.with_noun("truck", "trucks")} will work."</h2>
  if lineup.group(fleet.trucks, desk.current, :might_work).is_empty() {
    <p>"No maybes are left, so no other question would change that."</p>
  } else {
    <p>"The remaining maybes hang on what the caller isn't sure of."</p>
  }
  <Offer truck={best}/>
}

view AllBusy() {
  <p class="eyebrow">"Nothing more to ask"</p>
  <h2>"No free truck can do this one."</h2>
  <WaysOut trucks={dispatch.free} may_pass_on={false}/>
}

view DeadEnd() {
  <p class="eyebrow">"A dead end"</p>
  <h2>"No truck can do this one."</h2>
  if desk.caller is not none {
    <p>"Every practice caller can be helped, so check your answers against what they said."</p>
    return
  }

  if workarounds.must_pass_on(fleet.trucks, desk.current) {
    <p>"Check the answers with the caller. If they're right, pass the call to another company."</p>
  }

  <WaysOut trucks={fleet.trucks} may_pass_on={true}/>
}

// What would put one of these trucks back in the running.
view WaysOut(trucks: List<Truck>, may_pass_on: Bool) {
  live ways = workarounds.ways_out(trucks, desk.current, :in_the_running)

  if not @ways.is_empty() {
    <p>"But the situation could be changed:"</p>
    <WayButtons ways={@ways}/>
  }

  if workarounds.question_before_push(trucks, desk.current) is some(question) {
    <p>"If it can be pushed into the open, that would help. Ask: "<q>{question.wording}</q></p>
    <Replies key={question} question={question}/>
    if may_pass_on and @ways.is_empty() and desk.current.answer(question) is not none {
      <p>"If they can't find out, pass the call to another company."</p>
    }
  }
}

// The counts cover the whole fleet.
view WayButtons(ways: List<WayOut>) {
  <div class="replies ways">
    for way in ways {
      next = desk.current.arranging(way.workarounds)
      sizes = Verdict.all.map(verdict => lineup.group(fleet.trucks, next, verdict).size)
      <button
        aria-label={way.label}
        aria-describedby="way-{way.name}"
        on.click={desk.arrange(way.workarounds)}
      >
        {way.label}
        <GroupSizes sizes={sizes} id="way-{way.name}"/>
      </button>
    }
  </div>
}
