// The trucks as cards, in their three groups.
import ../art/side_view { Portrait }
import ../desk
import ../dispatch
import ../rules/call { Call }
import ../rules/fleet
import ../rules/lineup
import ../rules/reasons { doubts, objections }
import ../rules/truck { Truck }
import ../rules/verdict { Verdict, judge }
import ../rules/wording
import ./marks { BusyMark, VerdictIcon }

table meaning(verdict: Verdict, is_empty: Bool) -> Str {
  :will_work  | false => "Whatever the other answers turn out to be."
  :will_work  | true  => "No truck is certain."
  :might_work | false => "Something that we don't know could rule these out."
  :might_work | true  => "No maybes are left."
  :ruled_out  | false => "Each says which answer did it."
  :ruled_out  | true  => "Every truck is still in the running."
}

pub view Catalog() {
  for verdict in Verdict.all { <Group verdict={verdict}/> }
}

view Group(verdict: Verdict) {
  live trucks = lineup.free_first(lineup.group(fleet.trucks, desk.current, verdict), dispatch.free)

  <section class="group is-{verdict.name}">
    <header>
      <h2><VerdictIcon verdict={verdict}/>"{verdict.label} "<b>"{@trucks.size}"</b></h2>
      <p class="muted">{meaning(verdict, @trucks.is_empty())}</p>
    </header>
    if not @trucks.is_empty() {
      <ul class="trucks">
        for truck in @trucks { <Card truck={truck}/> }
      </ul>
    }
  </section>
}

view Card(truck: Truck) {
  <li class="truck" id="truck-{truck.number}">
    <div class="backdrop" style.color={truck.paint.color}><Portrait truck={truck}/></div>
    <h3>
      <button class="plain" aria-haspopup="dialog" on.click={desk.open_truck(truck)}>
        {truck.name}
      </button>
    </h3>
    <p class="role muted">"{truck.role} · {truck.minutes_away} min"</p>
    <BusyMark truck={truck}/>
    <Reasons truck={truck} call={desk.current}/>
  </li>
}

pub view Reasons(truck: Truck, call: Call) {
  <div class="reasons">
    match judge(truck, call) {
      :will_work => <p><b>"{wording.plan(truck, call)}."</b></p>
      :might_work => {
        topics = doubts(truck, call).map(question => question.topic.lower_ascii())
        <p>"Depends on "<b>{wording.listing(topics, "and")}</b>"."</p>
      }
      :ruled_out => {
        for fact in objections(truck, call) key fact.question() {
          <p><b>"{fact.label()}: "</b>{wording.complaint(truck, call, fact)}</p>
        }
      }
    }
  </div>
}
