// No claim says what a view draws, or that it gives the rules the whole call. So these tests read
// the page back and compare it with the proved rules.
import json
import random
import test_tabs { BrowserTab, css }
import ./rules/board { Board }
import ./rules/call { Answer, Call, Workaround, answers_to }
import ./rules/fleet { trucks }
import ./rules/helpers { named }
import ./rules/lineup { best, group, must_wait }
import ./rules/link
import ./rules/questions { Question }
import ./rules/reasons { doubts, objections }
import ./rules/script { offer, sentence }
import ./rules/step { next_step }
import ./rules/truck { Truck }
import ./rules/verdict { Verdict, judge, judge_listed_limit }
import ./rules/wording
import ./rules/workarounds { WayOut, must_pass_on, question_before_push, ways_out }
import ./testing/storing { open_with_board }

with test_tabs

// Only Captain Hook will work here, and forgetting any answer would change what's said of it.
const tight_fit = "breakdown.car.eight_feet.gravel.rolling.rear.riders-2"

test "the page agrees with the rules when one answer is missing, or is “not sure”" {
  set_time_limit(120s)
  (call, question) = (link.read(tight_fit), each(Question.all))
  check_page(call.without(question))
  check_page(call.after(:not_sure(question)))
}

test "the page agrees with the rules at the start of a call, and once there's a truck to send" {
  set_time_limit(120s)
  check_page(
    link.read(
      each(
        "",
        tight_fit,
        "flat.motorhome.eight_feet.gravel.stuck.all_wheel.riders-5",
        "no_spare.suv.open_sky.pavement.rolling.front.riders-2",
        "unsure-trouble.motorcycle.six_feet.pavement.riders-1",
      )
    )
  )
}

test "the page agrees with the rules when only the trouble is left to check" {
  check_page(link.read("unsure-trouble.motorhome.six_feet.pavement"))
}

test "the page agrees with the rules when a flat turns on the vehicle" {
  set_time_limit(120s)
  check_page(link.read(each("flat.open_sky.pavement", "no_spare.motorcycle.gravel")))
}

test "the page agrees with the rules at a dead end" {
  set_time_limit(120s)
  check_page(
    link.read(
      each(
        "breakdown.car.six_feet.pavement.rolling.rear.riders-2",
        "breakdown.car.six_feet.pavement.rolling.rear.riders-1",
        "breakdown.car.eight_feet.gravel.stuck.rear.riders-2",
        "breakdown.seven_feet.rolling.riders-4",
        "breakdown.motorhome.ten_feet.unsure-wheels",
        "breakdown.six_feet.mud.riders-4",
        "breakdown.suv.six_feet.gravel.rolling.rear.riders-5",
        "breakdown.suv.six_feet.gravel.riders-5",
        "breakdown.suv.seven_feet.pavement.riders-5",
        "breakdown.car.six_feet.pavement.rear.riders-5",
      )
    )
  )
}

test "the page agrees with the rules once a workaround is arranged" {
  set_time_limit(120s)
  call = link.read("breakdown.suv.seven_feet.pavement.rolling.riders-4")
  check_page(call.arranging([each(Workaround.all)]))
}

// Dolly and Mother Goose are out. Captain Hook is kept for one held call, and the other waits.
fn crowded_board() -> Board {
  var board = Board()
  (tight, family) = (link.read(tight_fit), link.read("breakdown.car.eight_feet.pavement.riders-4"))
  expect board.send(trucks, "a", named("Captain Hook"), tight)
  expect board.send(trucks, "b", named("Dolly"), link.read("car.open_sky.pavement.riders-1"))
  expect board.send(trucks, "c", named("Mother Goose"), family)
  expect board.hold(trucks, "d", "555-0101", family) and board.hold(trucks, "e", "555-0102", tight)
  expect board.take_off_job("a", :is_back)
  board
}

test "the page agrees with the rules when trucks are out or kept" {
  set_time_limit(120s)
  call = each(
    "",
    tight_fit,
    "breakdown.car.open_sky.pavement.rolling.rear.riders-1",
    "breakdown.car.unsure-ceiling.pavement.rolling.unsure-drive.riders-1",
    "breakdown.car.eight_feet.pavement.rolling.unsure-drive.riders-1",
    "breakdown.car.eight_feet.gravel.rolling.unsure-drive.riders-2",
    "breakdown.car.eight_feet.pavement.unsure-wheels.rear.riders-3",
    "breakdown.suv.seven_feet.pavement.stuck.rear.riders-4",
  )
  check_page(link.read(call), board: crowded_board())
}

test "a caller who isn't sure is offered just what would make a free truck certain" {
  set_time_limit(120s)
  board = if each(false, true) { crowded_board() } else { Board() }
  wanted: List<WayOut> = each([], [:taxi], [:push], [:taxi, :push], [:both])
  free = board.free(trucks)
  var dice = random.new(1)
  loop {
    call = unsure_call(edit dice)
    if next_step(trucks, free, call) is :revisit(_) and certain_offers(free, call) == wanted {
      return check_page(call, board: board)
    }
  }
}

// Every question is answered, and many of them by "Not sure".
fn unsure_call(edit dice: random.Rng) -> Call {
  var call = Call()
  for question in Question.all {
    choices = answers_to(question)
    is_sure = dice.below(4) > 0
    call = call.after(if is_sure { choices[dice.below(choices.size)] } else { :not_sure(question) })
  }

  call
}

// Tries each offer, as the dispatcher would. A push that may not be possible changes nothing.
fn certain_offers(free: [Truck], call: Call) -> List<WayOut> {
  working = WayOut.all.filter(way => best(free, call.arranging(way.workarounds)) is not none)
  if working == [:both] { working } else { working.filter(way => way != :both) }
}

fn check_page(call: Call, board: Board = Board()) {
  (hook, free) = (named("Captain Hook"), board.free(trucks))
  tab = open_with_board("/?call={link.write(call)}&truck={hook.number}", json.encode(board))
  check_cards(tab, free, call)
  check_facets(tab, free, call)
  check_overview(tab, free, call)
  check_prompt(tab, free, call)
  check_opened(tab, free, call, hook)
  check_board(tab, board)
}

fn check_board(tab: BrowserTab, board: Board) {
  expect tab.texts(css(".jobs q")) == board.jobs.map(job => sentence(job.truck, job.call))
  expect tab.texts(css(".held h3")) == board.on_hold.map(held => "{held.number}")
  expect tab.texts(css(".truck:has(.busy-mark) h3")).sorted()
    == trucks.filter(truck => not board.free(trucks).has(truck)).map(truck => truck.name).sorted()
  for place, kept in board.kept(trucks) {
    words = kept.map(truck => sentence(truck, board.on_hold[place].call))
    expect tab.texts(css(".held li:nth-child({place + 1}) q")).first() == words
  }
}

fn check_cards(tab: BrowserTab, free: [Truck], call: Call) {
  for verdict in Verdict.all {
    members = group(trucks, call, verdict).sorted_by(truck => not free.has(truck))
    expect tab.texts(css(".group.is-{verdict.name} h2")) == ["{verdict.label} {members.size}"]
    expect tab.texts(css(".group.is-{verdict.name} :is(h3, .reasons p)"))
      == members.flat_map(truck => [truck.name] + reasons_for(truck, call))
  }
}

fn check_facets(tab: BrowserTab, free: [Truck], call: Call) {
  expect tab.texts(css(".facet .counts b")) == counts_for(call, Question.all.flat_map(answers_to))
  expect tab.texts(css(".facet :checked + span")) == call.given().map(answer => answer.label())
  expect tab.count(css(".facet button.corner")) == call.given().size
  for way in call.arranged() {
    expect tab.texts(css("#facet-{way.fact.question().name} .arranged")) == [way.status]
  }

  highlighted: List<Text> = if next_step(trucks, free, call) is :ask(next) {
    [next.wording]
  } else {
    []
  }

  expect tab.texts(css(".suggested legend")) == highlighted
}

fn check_overview(tab: BrowserTab, free: [Truck], call: Call) {
  caption = match best(free, call) {
    some(truck) =>
      "Send {truck.name}. {wording.plan(truck, call)}, and is {truck.minutes_away} min away."
    none if must_wait(trucks, free, call) => "Every truck that will work is busy."
    none if has_maybes(call) => "No truck is certain yet. Each answer fills in the picture."
    none => "Every truck is ruled out."
  }

  expect tab.texts(css(".overview p")) == [caption]
}

fn check_prompt(tab: BrowserTab, free: [Truck], call: Call) {
  expect tab.texts(css(".prompt .arranged b")) == call.arranged().map(way => "{way.status}")
  expect tab.count(css(".hold")) == Int(must_wait(trucks, free, call))
  match next_step(trucks, free, call) {
    :ask(question) | :revisit(question) => {
      expect tab.texts(css(".prompt h2")) == ["“{question.wording}”"]
      expect tab.texts(css(".payoff")) == [wording.payoff(trucks, call, question)]
      offers = if call.answer(question) is none { [] } else { certain_offers(free, call) }
      expect tab.texts(css(".replies b"))
        == counts_for(call, answers_to(question))
          + offers.flat_map(way => sizes(call.arranging(way.workarounds)))
      for i, way in offers {
        expect tab.name_of(css(".ways button:nth-child({i + 1})")) == way.label
      }

      expect tab.count(css(".replies :disabled")) == Int(call.answer(question) is not none)
    }
    :send(truck) => {
      certain = group(trucks, call, :will_work).size.with_noun("truck", "trucks")
      expect tab.texts(css(".prompt h2")) == ["{certain} will work."]
      expect tab.has_text(css(".prompt"), "No maybes are left") == not has_maybes(call)
      expect tab.texts(css(".prompt q")) == [sentence(truck, call)]
      expect tab.texts(css(".prompt .primary")) == ["Send {truck.name}"]
    }
    :all_busy => {
      expect tab.texts(css(".prompt h2")) == ["No free truck can do this one."]
      expect tab.texts(css(".replies b")) == counts_for_ways_out(free, call)
      expect not tab.has_text(css(".prompt"), "another company")
    }
    :dead_end => {
      expect tab.texts(css(".prompt h2")) == ["No truck can do this one."]
      expect tab.texts(css(".replies b")) == counts_for_ways_out(trucks, call)
      expect tab.has_text(css(".prompt"), "If they're right, pass") == must_pass_on(trucks, call)
    }
  }
}

fn check_opened(tab: BrowserTab, free: [Truck], call: Call, truck: Truck) {
  expect tab.texts(css(".details > header .pill")) == [judge(truck, call).label]
  expect tab.texts(css(".details .reasons p")) == reasons_for(truck, call)
  expect tab.texts(css(".details q")) == [offer(truck, free, call)]
  expect tab.count(css(".details .primary"))
    == Int(free.has(truck) and judge(truck, call) == :will_work)

  questions = [Question.ceiling, :ground, :trouble, :vehicle, :wheels, :drive, :riders]
  expect tab.texts(css(".limits .pill"))
    == questions.filter_map(question => pill_for(call, question))
  for verdict in Verdict.all {
    expect tab.texts(css(".limits .is-{verdict.name} p"))
      == questions
        .filter(question => judge_listed_limit(truck, call, question) == verdict)
        .map(question => wording.limit(truck, question))
  }
}

fn has_maybes(call: Call) -> Bool { not group(trucks, call, :might_work).is_empty() }

fn counts_for(call: Call, answers: [Answer]) -> List<Text> {
  answers.flat_map(answer => sizes(call.after(answer)))
}

fn counts_for_ways_out(counted: [Truck], call: Call) -> List<Text> {
  var counts =
    ways_out(counted, call, :in_the_running).flat_map(way => sizes(call.arranging(way.workarounds)))
  if question_before_push(counted, call) is some(question) {
    counts += counts_for(call, answers_to(question))
  }

  counts
}

fn sizes(call: Call) -> List<Text> {
  Verdict.all.map(verdict => "{group(trucks, call, verdict).size}")
}

fn pill_for(call: Call, question: Question) -> Text? {
  if call.workaround(question) is some(way) { return way.status }
  call.answer(question).map(answer => answer.label())
}

fn reasons_for(truck: Truck, call: Call) -> List<Text> {
  topics = doubts(truck, call).map(question => question.topic.lower_ascii())
  match judge(truck, call) {
    :will_work => ["{wording.plan(truck, call)}."]
    :might_work => ["Depends on {wording.listing(topics, "and")}."]
    :ruled_out =>
      objections(truck, call).map(fact => "{fact.label()}: {wording.complaint(truck, call, fact)}")
  }
}
