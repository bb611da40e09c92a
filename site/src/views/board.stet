// The callers who are on hold, the jobs that trucks are out on, and the last that was taken off.
import icons { Icon }
import ../art/side_view { Portrait }
import ../dispatch
import ../rules/board { Held, Job, Removal }
import ../rules/call { Call }
import ../rules/script
import ../rules/truck { Truck }
import ./offer { Script }

pub view Board() {
  if dispatch.board.last is some(last) { <TakenOff removal={last.removal}/> }
  if not dispatch.board.on_hold.is_empty() {
    <section class="board held" aria-label="On hold">
      <h2><Icon name={icons.phone_call}/>"On hold"</h2>
      <ul>
        for place, held in dispatch.board.on_hold {
          <HeldCard held={held} kept={dispatch.kept[place]}/>
        }
      </ul>
    </section>
  }
  if not dispatch.board.jobs.is_empty() {
    <section class="board jobs" aria-label="Out on jobs">
      <h2><Icon name={icons.truck}/>"Out on jobs"</h2>
      <ul>
        for job in dispatch.board.jobs { <JobCard job={job}/> }
      </ul>
    </section>
  }
}

view TakenOff(removal: Removal) {
  out_again = dispatch.board.truck_out_again(removal)

  <section class="board taken-off" aria-label="Last taken off">
    <p role="status">
      match removal {
        :ended_job(job) => "{title(job)} was ended."
        :reopened_job(job) => "{title(job)} was reopened."
        :reopened_held(held) => "The call from {held.number} was reopened."
      }
    </p>
    <footer>
      <button disabled={out_again is not none} on.click={dispatch.undo(removal)}>"Undo"</button>
      <button on.click={dispatch.dismiss(removal)}>"Dismiss"</button>
    </footer>
    if out_again is some(truck) {
      <p class="muted">"{truck.name} is out on another job, so this can't be undone."</p>
    }
  </section>
}

fn title(job: Job) -> Text {
  match job.number {
    some(number) => "{job.truck.name}'s job for {number}"
    none => "{job.truck.name}'s job"
  }
}

view HeldCard(held: Held, kept: Truck?) {
  <li class.ready={kept is not none}>
    <h3>{held.number}</h3>
    <Answers call={held.call}/>
    if kept is some(truck) {
      <Script sentence={script.sentence(truck, held.call)}/>
    } else {
      <p>"Waiting for a truck."</p>
    }
    <footer>
      if kept is some(truck) {
        <button key={truck.number} class="primary" on.click={dispatch.send_kept(held.id, truck)}>
          "Send {truck.name} to {held.number}"
        </button>
      }
      <button on.click={dispatch.reopen_held(held.id, held.call)}>"Reopen"</button>
    </footer>
  </li>
}

view JobCard(job: Job) {
  <li>
    <header>
      <div class="backdrop" style.color={job.truck.paint.color}><Portrait truck={job.truck}/></div>
      <div>
        <h3>{job.truck.name}</h3>
        if job.number is some(number) { <p class="sent-to">"Sent to {number}"</p> }
      </div>
    </header>
    <Answers call={job.call}/>
    <q>{script.sentence(job.truck, job.call)}</q>
    <footer>
      <button on.click={dispatch.end_job(job.id)}>"{job.truck.name} is back"</button>
      <button on.click={dispatch.reopen_job(job.id, job.call)}>"Reopen"</button>
    </footer>
  </li>
}

view Answers(call: Call) {
  words =
    call.given().map(answer => answer.full_label()) + call.arranged().map(way => "{way.status}")

  <p class="answers muted">{words.join(" · ")}</p>
}
