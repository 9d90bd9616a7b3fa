fn pulled(start: Mind, force: Int, direction: Direction, ticks: Int) -> Mind {
  var mind = start
  for _ in 0..ticks {
    mind = mind.next(Pull { force, direction }, ["{direction.name}"], :cancan)
  }

  mind
}

fn left_alone(start: Mind, ticks: Int) -> Mind { pulled(start, 0, :back, ticks) }

test "he shows the opening step, dances for two seconds, and shows the next" {
  start = Mind(:gallop, 90)
  expect not left_alone(start, 89).is_committed()
  expect left_alone(start, 90).is_committed()
  expect left_alone(start, 209).routine == :gallop
  expect left_alone(start, 210) == Mind(:cancan, 90)
}

test "a tug has to be both firm and held" {
  start = Mind(:gallop, 90)
  expect pulled(start, 31, :left, 80).routine == :gallop
  expect pulled(start, 500, :left, 11).routine == :gallop
  expect pulled(start, 32, :left, 12).routine == :wheel_left
}

test "two short pulls don't add up to a tug" {
  rested = left_alone(pulled(Mind(:gallop, 90), 40, :left, 11), 1)
  expect pulled(rested, 40, :left, 11).routine == :gallop
}

test "once he has committed it takes a harder pull, and he shows the new step first" {
  committed = left_alone(Mind(:gallop, 90), 90)
  expect pulled(committed, 57, :back, 100).routine == :gallop
  swayed = pulled(committed, 58, :back, 12)
  expect swayed.routine == :reverse_trot and not swayed.is_committed()
}

test "one tug straightens out a turn, and it takes a second to turn him the other way" {
  straightened = pulled(Mind(:wheel_left, 90), 40, :right, 60)
  expect straightened.routine == :trot
  expect pulled(left_alone(straightened, 1), 40, :right, 12).routine == :wheel_right
}

test "pulling the way that he's going doesn't make him start again" {
  expect pulled(Mind(:wheel_left, 90), 40, :left, 50).age == 50
}

fn told_to_go(mind: Mind) -> Mind { mind.next(Pull {}, [], :cancan, hears_go: true) }

test "Go starts any routine's dance at once, though never within the step's first second" {
  routine = Routine.all[each(0..Routine.all.size)]
  (tap, first) = each((1, 60), (59, 60), (60, 60), (61, 61), (149, 149), (150, 150))
  told = told_to_go(left_alone(Mind(routine, 150), tap - 1))
  for age in tap..first + 120 {
    mind = left_alone(told, age - tap)
    expect mind.routine == routine and mind.is_committed() == (age >= first)
  }

  expect left_alone(told, first + 120 - tap) == Mind(:cancan, 150)
}

test "Go does nothing while he's dancing, even on his last tick" {
  dancing = left_alone(Mind(:gallop, 90), each(90, 150, 208, 209))
  expect told_to_go(dancing) == left_alone(dancing, 1)
}

test "a hurried dance takes the harder pull" {
  hurried = told_to_go(left_alone(Mind(:gallop, 150), 69))
  expect pulled(hurried, 57, :back, 100).routine == :gallop
  expect pulled(hurried, 58, :back, 12).routine == :reverse_trot
}

test "a step that he's tugged into has its full wait, whenever Go was pressed for the old one" {
  start = Mind(:gallop, 150)
  swayed = if each(true, false) {
    pulled(told_to_go(start), 32, :left, 12)
  } else {
    pulled(start, 32, :left, 11)
      .next(Pull { force: 32, direction: :left }, [], :bow, hears_go: true)
  }

  expect swayed.routine == :wheel_left and not left_alone(swayed, 149).is_committed()
}
