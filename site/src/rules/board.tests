import json
import ./fleet { trucks }
import ./helpers { named }
import ./link

fn with_zip_out() -> Board {
  var board = Board()
  expect board.send(trucks, "a", named("Zip"), link.read("battery.pavement.unsure-drive.taxi"))
  board
}

test "only a free truck that will work is sent" {
  var board = with_zip_out()
  call = link.read("battery.open_sky.pavement")
  for name in ["Zip", "Pancake", "Jimmy"] { expect not board.send(trucks, "b", named(name), call) }
  expect board == with_zip_out() and board.free(trucks) == trucks[1..]

  expect board.take_off_job("a", :is_back) and not board.take_off_job("a", :is_back)
  expect board.send(trucks, "b", named("Zip"), call)
}

const saved = `{"jobs":[{"id":"a","truck":1,"call":"battery.pavement.unsure-drive.taxi"}],"held":[{"id":"b","number":"555","call":"battery.six_feet.pavement"}]}`

test "a board is saved by its trucks' numbers and its calls' words" {
  var board = with_zip_out()
  expect board.hold(trucks, "b", "555", link.read("battery.six_feet.pavement"))
  expect json.encode(board) == saved and json.try_decode<Board>(saved) == board
}

test "a saved board that's damaged, or that breaks a rule, can't be read" {
  (part, damage) = each(
    (`"truck":1`, `"truck":99`),
    (`"truck":1`, `"truck":3`),
    ("taxi", "tax"),
    (".pavement", ""),
    ("}],", `},{"id":"c","truck":1,"call":"lockout.pavement"}],`),
    ("}],", `},{"id":"a","truck":2,"call":"fuel.open_sky.pavement"}],`),
    ("}]}", `},{"id":"b","number":"556","call":"battery.pavement"}]}`),
    (`"b"`, `"a"`),
    ("555", ""),
  )
  expect json.try_decode<Board>(saved.replace(part, damage)) is none
}

const saved_with_line = `{"jobs":[],"held":[{"id":"b","number":"555","call":"battery.six_feet.pavement"}],"last":{"removal":{"ended":{"id":"a","truck":1,"call":"battery.pavement.unsure-drive.taxi"}},"place":0}}`

test "what was last taken off is saved with the board" {
  var board = json.decode<Board>(saved)
  expect board.take_off_job("a", :is_back)
  expect json.encode(board) == saved_with_line and json.try_decode<Board>(saved_with_line) == board
}

test "a reopened job or held call is saved under the name that it always had" {
  var board = json.decode<Board>(saved)
  expect board.take_off_job("a", :reopen)
  expect json.encode(board) == saved_with_line.replace("ended", "reopened")
  expect json.try_decode<Board>(saved_with_line.replace("ended", "reopened")) == board

  only_the_line = `{"jobs":[],"held":[],"last":{"removal":{"reopened_call":{"id":"b","number":"555","call":"battery.six_feet.pavement"}},"place":0}}`
  expect board.reopen_held("b")
  expect json.encode(board) == only_the_line and json.try_decode<Board>(only_the_line) == board
}

test "a saved board can't be read if its line couldn't have come off it" {
  (part, damage) = each(
    (`"truck":1`, `"truck":3`),
    (`"place":0`, `"place":1`),
    (`"place":0`, `"place":-1`),
    (`"a"`, `"b"`),
    ("ended", "lost"),
  )
  expect json.try_decode<Board>(saved_with_line.replace(part, damage)) is none
}

test "a kept truck goes only to its own caller, and a call is held only if it has to wait" {
  var board = with_zip_out()
  (zip, basement) = (named("Zip"), link.read("battery.six_feet.pavement"))
  for call in ["battery.open_sky.pavement", "battery", "breakdown.motorhome.mud"] {
    expect not board.hold(trucks, "b", "555", link.read(call))
  }

  expect board.hold(trucks, "b", "555", basement) and board.hold(trucks, "c", "555", basement)
  expect board.kept(trucks) == [none, none] and not board.send_kept(trucks, "b", zip)

  expect board.take_off_job("a", :is_back) and board.kept(trucks) == [some(zip), none]
  expect not board.send(trucks, "d", zip, basement) and not board.send_kept(trucks, "c", zip)
  expect board.send_kept(trucks, "b", zip) and not board.send_kept(trucks, "b", zip)
  expect board.jobs == [Job { id: "b", truck: zip, call: basement, number: "555" }]
}

test "a held call goes back in its place, whether one ahead of it or behind it has been sent" {
  (sent, line) = each(("b", "c d"), ("d", "b c"))
  var board = with_zip_out()
  (basement, mud) = (link.read("battery.six_feet.pavement"), link.read(Story.in_mud.words))
  expect board.send(trucks, "e", named("Mudlark"), mud) and board.hold(trucks, "b", "1", basement)
  expect board.hold(trucks, "c", "2", basement) and board.hold(trucks, "d", "3", mud)
  expect board.take_off_job("a", :is_back) and board.take_off_job("e", :is_back)
  expect board.reopen_held("c")
  expect board.send_kept(trucks, sent, named(if sent == "b" { "Zip" } else { "Mudlark" }))
  expect undo_last(edit board) and board.on_hold.map(held => held.id).join(" ") == line
}

// The model knows nothing of verdicts. Each call lists the trucks that will work, the best first.
table Story | words: Str                                       | able: List<Text> {
  stuck_suv | "breakdown.suv.open_sky.pavement.stuck.riders-3" | ["Waffle", "Mudlark"]
  in_mud    | "breakdown.car.open_sky.mud.riders-1"            | ["Mudlark"]
  family    | "breakdown.car.open_sky.pavement.riders-4"       | ["Mother Goose", "Waffle"]
  no_tire   | "no_spare.suv.open_sky.pavement.stuck.riders-3"  | ["Donut", "Waffle", "Mudlark"]
  hopeless  | "breakdown.motorhome.open_sky.mud"               | []
}

type Slot = Int where 0 <= it <= 3

type Move =
  | take_call(Story)
  | try_truck(Story, Slot)
  | call_back(Slot, Slot)
  | end_job(Slot)
  | reopen_job(Slot)
  | reopen_held(Slot)
  | undo
  | dismiss

const crew: List<Text> = ["Waffle", "Mudlark", "Mother Goose", "Donut"]

// What was last taken off, and the ids of those that were listed before it.
type Gone = nothing | job((Text, Text), List<Text>) | held((Text, Story), List<Text>)

type Model {
  out: List<(Text, Text)> = [],
  on_hold: List<(Text, Story)> = [],
  gone: Gone = :nothing,
}

fn Model.take_off_job(edit self, place: Int) -> Text {
  job = @out.remove(place)
  @gone = :job(job, @out[..place].map(other => other.0))
  job.0
}

fn Model.take_off_held(edit self, place: Int) -> Text {
  held = @on_hold.remove(place)
  @gone = :held(held, @on_hold[..place].map(other => other.0))
  held.0
}

fn put_back<T: Copy>(list: [(Text, T)], entry: (Text, T), before: [Text]) -> List<(Text, T)> {
  list.filter(other => before.has(other.0))
    + [entry]
    + list.filter(other => not before.has(other.0))
}

fn Model.undo(edit self) -> Bool {
  match @gone {
    :job(job, before) if @out.all(other => other.1 != job.1) => @out = put_back(@out, job, before)
    :held(held, before) => @on_hold = put_back(@on_hold, held, before)
    else => return false
  }

  @gone = :nothing
  true
}

fn undo_last(edit board: Board) -> Bool { board.undo(board.last?.removal else return false) }

fn Model.kept(self) -> List<Text?> {
  var kept = List<Text?>()
  for (_, story) in @on_hold {
    kept.push(
      story.able.first_where(name => @out.all(job => job.1 != name) and not kept.has(some(name)))
    )
  }

  kept
}

fn Model.is_free(self, name: Text) -> Bool {
  @out.all(job => job.1 != name) and not @kept().has(some(name))
}

fn make_move(edit board: Board, edit model: Model, id: Text, move: Move) {
  match move {
    :take_call(story) => {
      free = story.able.first_where(name => model.is_free(name))
      waits = free is none and not story.able.is_empty()
      expect board.hold(trucks, id, "555", link.read(story.words)) == waits
      if waits { model.on_hold.push((id, story)) }
      if free is some(name) {
        expect board.send(trucks, id, named(name), link.read(story.words))
        model.out.push((id, name))
      }
    }
    :try_truck(story, slot) => {
      goes = story.able.has(crew[slot]) and model.is_free(crew[slot])
      expect board.send(trucks, id, named(crew[slot]), link.read(story.words)) == goes
      if goes { model.out.push((id, crew[slot])) }
    }
    :call_back(place, slot) if place < model.on_hold.size => {
      goes = model.kept()[place] == crew[slot]
      expect board.send_kept(trucks, model.on_hold[place].0, named(crew[slot])) == goes
      if goes { model.out.push((model.on_hold.remove(place).0, crew[slot])) }
    }
    :end_job(place) if place < model.out.size =>
      expect board.take_off_job(model.take_off_job(place), :is_back)
    :reopen_held(place) if place < model.on_hold.size =>
      expect board.reopen_held(model.take_off_held(place))
    :reopen_job(place) if place < model.out.size =>
      expect board.take_off_job(model.take_off_job(place), :reopen)
    :undo => expect undo_last(edit board) == model.undo()
    :dismiss => {
      if board.last?.removal is some(shown) { expect board.dismiss(shown) }
      model.gone = :nothing
    }
    else => expect not press_both_job_buttons(edit board, id) and not board.reopen_held(id)
  }
}

// Returns whether either took a job off.
fn press_both_job_buttons(edit board: Board, id: Text) -> Bool {
  board.take_off_job(id, :is_back) or board.take_off_job(id, :reopen)
}

fn check_stale_presses(board: Board, model: Model, id: Text) {
  var pressed = copy board
  if model.out.all(job => job.0 != id) { expect not press_both_job_buttons(edit pressed, id) }
  if model.on_hold.all(held => held.0 != id) {
    expect not pressed.reopen_held(id)
    for name in crew { expect not pressed.send_kept(trucks, id, named(name)) }
  }

  expect pressed == board
}

test "the board agrees with a plain model, and reads back once it's saved" (moves: List<Move>) {
  set_time_limit(120s)
  var board = Board(), model = Model {}

  // A rush of calls comes first, so that even a few moves meet a queue.
  rush =
    [Story.stuck_suv, :in_mud, :family, :stuck_suv, :in_mud].map(story => Move.take_call(story))
  for turn, move in rush + moves {
    make_move(edit board, edit model, "{turn}", move)
    expect board.jobs.map(job => (job.id, job.truck.name)) == model.out
    expect board.on_hold.map(held => held.id) == model.on_hold.map(held => held.0)
    expect board.kept(trucks).map(pick => pick?.name) == model.kept()
    expect board.free(trucks) == trucks.filter(truck => model.is_free(truck.name))
    expect (board.last is none) == (model.gone is :nothing)

    // A tab that's out of date can press a button on any card that there has ever been.
    for earlier in 0..=turn { check_stale_presses(board, model, "{earlier}") }

    // Undo is tried on a copy after every move, since few moves are an Undo that has work to do.
    var undone = copy board, expected = copy model
    expect undo_last(edit undone) == expected.undo()
    expect undone.jobs.map(job => (job.id, job.truck.name)) == expected.out
    expect undone.on_hold.map(held => held.id) == expected.on_hold.map(held => held.0)
  }

  expect json.try_decode<Board>(json.encode(board)) == board
}
