const forward = Input(Vector { y: 1.0 })

// A rehearsal in which the horse faces the audience's right, and an opening step lasts 60 ticks.
fn starting(routine: Routine, x: F64, y: F64) -> Frame {
  Frame { show: :rehearsal, horse: Horse(Vector { x, y }, -90.0), mind: Mind(routine, 60) }
}

// What happens while he repeats his routine, which lasts 179 ticks after its first.
fn events_from(start: Frame, input: Input, ticks: Int = 179) -> List<Event> {
  var now = start, events = List<Event>()
  for _ in 0..ticks {
    now = now.next(input, start.mind.routine)
    events.extend(now.events)
  }

  events
}

test "a routine is danced if the back half keeps up, and fumbled if it's dragged" {
  expect events_from(starting(:gallop, -400.0, 400.0), forward) == [:danced(:gallop)]
  expect events_from(starting(:sidestep_right, -400.0, 400.0), Input {})
    == [:fumbled(:sidestep_right)]
}

test "the cancan needs kicks, and the bow needs none" {
  kicking = Input { is_kicking: true }
  expect events_from(starting(:cancan, -400.0, 400.0), kicking) == [:danced(:cancan)]
  expect events_from(starting(:cancan, -400.0, 400.0), Input {}) == [:fumbled(:cancan)]
  expect events_from(starting(:bow, -400.0, 400.0), kicking) == [:fumbled(:bow)]
}

test "marks count only in their order" {
  expect events_from(starting(:bow, -130.0, 240.0), Input {}, ticks: 9) == [:hit_mark(1)]
  expect events_from(starting(:bow, 200.0, 440.0), Input {}, ticks: 9) == []
}

test "either half can topple a prop, which falls only once" {
  expect events_from(starting(:gallop, 0.0, 290.0), forward)
      .count(event => event == :toppled(:churn))
    == 1
  expect events_from(starting(:bow, 230.0, 290.0), Input {}, ticks: 9) == [:toppled(:churn)]
}

test "running at the wings is one bump for each routine" {
  events = events_from(starting(:trot, 440.0, 400.0), Input {}, ticks: 359)
  expect events.count(event => event == :bumped(:wings)) == 2
}

test "a tug that's never let go changes his mind once, and then tears the costume" {
  events = events_from(starting(:trot, -400.0, 200.0), Input(Vector { x: -1.0 }), ticks: 400)
  expect events.filter(event => event is :talked_out_of(_)) == [:talked_out_of(:trot)]
  expect events.count(event => event == :lost_stitch) == 9
    and events.count(event => event == :split) == 1
}

test "time runs out on the last tick, unless there's a bow to take" {
  start = starting(:trot, 0.0, 400.0)
  expect Frame { ..start, tick: 4799 }.ending() is none
  expect Frame { ..start, tick: 4800 }.ending() == :out_of_time
  expect Frame { ..start, tick: 4800, marks_hit: 4 }.ending() is none
  expect Frame { ..start, tick: 5160, marks_hit: 4 }.ending() == :out_of_time
}

test "each show allows its own extra time for the bow" {
  (show, extra_ticks) = each((Show.rehearsal, 540), (Show.matinee, 450), (Show.gala, 390))
  waiting = Frame {
    ..starting(:bow, 0.0, 400.0),
    show,
    mind: Mind(:bow, show.opening_ticks),
    marks_hit: show.marks().size,
  }

  expect Frame { ..waiting, tick: show.ticks() + extra_ticks - 1 }.ending() is none
  expect Frame { ..waiting, tick: show.ticks() + extra_ticks }.ending() == :out_of_time
}

test "once the costume has split, no tug reaches him, and no cloth draws the player back" {
  left = Input(Vector { x: -1.0 })
  var whole = starting(:cancan, -400.0, 200.0)
  whole.horse.hind.y += 70.0
  var torn = copy whole
  while not torn.seam.is_split() { torn.seam = torn.seam.next(70) }

  expect events_from(whole, left, ticks: 12) == [:talked_out_of(:cancan)]
  expect events_from(torn, left, ticks: 100) == []
  expect whole.next(Input {}, :cancan).horse.hind.y < 269.0
  expect torn.next(Input {}, :cancan).horse.hind.y.is_near(270.0, 0.001)
}

test "Go doesn't shorten the time that the band plays on for" {
  start = Frame { ..starting(:bow, 0.0, 400.0), mind: Mind(:bow, 150), marks_hit: 4 }
  hurried = start.next(Input { says_go: true }, :bow)
  expect Frame { ..hurried, tick: 5339 }.ending() is none
  expect Frame { ..hurried, tick: 5340 }.ending() == :out_of_time
}
