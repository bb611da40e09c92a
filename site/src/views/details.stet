// One truck, opened.
import icons { Icon }
import widgets/dialog
import ../art/scene { Scene }
import ../desk
import ../rules/questions { Question }
import ../rules/reasons { is_equipped }
import ../rules/truck { Truck }
import ../rules/verdict { Stage, judge, judge_listed_limit, stage_of }
import ../rules/wording
import ./catalog { Reasons }
import ./marks { BusyMark, VerdictBadge, VerdictIcon }
import ./offer { Offer }

pub view Details(truck: Truck) {
  live verdict = judge(truck, desk.current)

  <dialog.Dialog
    class="details is-{@verdict.name}"
    aria-label={truck.name}
    on.close={desk.close_truck()}
  >
    <header>
      <h2>{truck.name}</h2>
      <VerdictBadge verdict={@verdict}/>
      <button class="icon ghost end" aria-label="Close" on.click={desk.close_truck()}>
        <Icon name={icons.x}/>
      </button>
    </header>
    <BusyMark truck={truck}/>
    <p class="muted">"{truck.role}, {truck.minutes_away} min away. {truck.lore}"</p>
    <Scene call={desk.current} truck={copy truck}/>
    <Reasons truck={truck} call={desk.current}/>
    <Offer truck={truck}/>
    <div class="specs">
      <section>
        <h3>"Limits"</h3>
        for stage in Stage.all { <Limits truck={truck} stage={stage}/> }
      </section>
      <section>
        <h3>"Gear"</h3>
        <ul class="gear">
          for gear in truck.gear {
            <li><b>{gear.label}</b><small>{gear.purpose}</small></li>
          }
        </ul>
      </section>
    </div>
  </dialog.Dialog>
}

table heading(stage: Stage) -> Str {
  :reach => "First it has to get there"
  :fix   => "Then it can fix the trouble"
  :tow   => "Or else tow the vehicle"
}

view Limits(truck: Truck, stage: Stage) {
  questions = Question.all.filter(question => stage_of(question) == stage)

  // One line is enough to say that a van doesn't tow.
  shown = if is_equipped(truck, stage) { questions.size } else { 1 }

  <h4>{heading(stage)}</h4>
  <ul class="limits">
    for question in questions[..shown] { <Limit truck={truck} question={question}/> }
  </ul>
}

view Limit(truck: Truck, question: Question) {
  verdict = judge_listed_limit(truck, desk.current, question)

  <li class="is-{verdict.name}">
    <VerdictIcon verdict={verdict}/>
    <span class="sr-only">"{verdict.label}: "</span>
    <p>{wording.limit(truck, question)}</p>
    if desk.current.workaround(question) is some(way) {
      <span class="pill end">{way.status}</span>
    } else if desk.current.answer(question) is some(answer) {
      <span class="pill end">{answer.label()}</span>
    }
  </li>
}
