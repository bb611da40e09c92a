// The jobs that trucks are out on.
import icons { Icon }
import ../art/side_view { Portrait }
import ../desk
import ../rules/board { Job }
import ../rules/call { Call }
import ../rules/script

pub view Board() {
  if not desk.board.jobs.is_empty() {
    <section class="board jobs" aria-label="Out on jobs">
      <h2><Icon name={icons.truck}/>"Out on jobs"</h2>
      <ul>
        for job in desk.board.jobs { <JobCard job={job}/> }
      </ul>
    </section>
  }
}

view JobCard(job: Job) {
  <li>
    <header>
      <div class="backdrop" style.color={job.truck.paint.color}><Portrait truck={job.truck}/></div>
      <h3>{job.truck.name}</h3>
    </header>
    <Answers call={job.call}/>
    <q>{script.sentence(job.truck, job.call)}</q>
    <footer>
      <button on.click={desk.end_job(job.id)}>"{job.truck.name} is back"</button>
      <button on.click={desk.reopen(job.id, job.call)}>"Reopen"</button>
    </footer>
  </li>
}

view Answers(call: Call) {
  words =
    call.given().map(answer => answer.full_label()) + call.arranged().map(way => "{way.status}")

  <p class="answers muted">{words.join(" · ")}</p>
}
