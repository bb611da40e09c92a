// The parts of the page that only show during a practice call.
import avatar { Avatar }
import widgets/dialog
import ../art/scene { Scene }
import ../desk
import ../rules/callers
import ../rules/practice { Caller, Outcome }
import ../rules/questions { Question }
import ../rules/truck { Truck }
import ../rules/verdict { Verdict }
import ./catalog { Reasons }

pub view Banner() {
  (some(number), some(caller)) = (desk.practice_number, desk.caller) else return

  <section class="banner" aria-label="Practice call">
    <Avatar name={caller.name}/>
    <div>
      <p><b>"{caller.name}: "</b><q>{caller.greeting}</q></p>
      <p class="muted">
        "Practice call {number} of {callers.all.size}. Pick what each reply means, then open a truck and send it."
      </p>
    </div>
    <button class="end" on.click={desk.next_practice()}>"Skip"</button>
  </section>
}

pub view CallerSays(question: Question) {
  caller = desk.caller else return

  <p class="caller-says"><b>"{caller.name}: "</b><q>{caller.reply(question)}</q></p>
}

// Among the facets, a reply stays hidden until its question is asked.
pub view AskCaller(question: Question) {
  caller = desk.caller else return

  <details class="ask" key={caller.name}>
    <summary>"Ask {caller.name}"</summary>
    <CallerSays question={question}/>
  </details>
}

table review(outcome: Outcome) -> (Verdict, Str, Str) {
  :earned      => (:will_work, "Good call!", "You knew that it would work before it left the yard.")
  :lucky       => (:might_work, "You got lucky.", "It worked, but it wasn't certain from the answers that you had right.")
  :wasted_trip => (:ruled_out, "A wasted trip.", "This is what the driver found.")
}

pub view Debrief(caller: Caller, truck: Truck) {
  live outcome = caller.outcome(desk.current, truck)
  (tone, title, summary) = review(@outcome)

  <dialog.Dialog
    class="details is-{tone.name}"
    aria-label="How it went"
    on.close={desk.close_debrief()}
  >
    // The focus would otherwise start at the footer, and scroll the verdict out of sight.
    <h2 tabindex="-1" autofocus>{title}</h2>
    <p>"You sent {truck.name}. {summary}"</p>
    <Scene call={caller.whole_story()} truck={copy truck}/>
    <Reasons truck={truck} call={caller.whole_story()}/>
    for slip in caller.slips(desk.current) key slip.question() {
      <div class="slip">
        <CallerSays question={slip.question()}/>
        <p>
          "You picked “{slip.label()}”, but that means “{caller.meaning(slip.question()).label()}”."
        </p>
      </div>
    }
    <footer>
      <button on.click={desk.close_debrief()}>"Back to this call"</button>
      <button class="primary" on.click={desk.next_practice()}>
        if desk.practice_number == callers.all.size { "Finish practice" } else { "Next caller" }
      </button>
    </footer>
  </dialog.Dialog>
}
