import ./rules/mind { Pull }

fn differs(a: Foot, b: Foot) -> Bool {
  a.at.distance_to(b.at) > 12.0 or (a.turn - b.turn).abs() > 15.0
}

test "no two opening steps look alike, or like standing, at any point in the beat" {
  ticks = each(8..40)
  poses = Routine.all.map(routine => opening_step(routine, ticks)) + [standing]
  for i, pose in poses {
    expect poses[..i].all(
      other => differs(pose.left, other.left) or differs(pose.right, other.right)
    )
  }
}

test "each opening step looks as the crib sheet describes it" {
  expect telltale(:trot, 1.0).left.at.y > 20.0 and telltale(:gallop, 1.0).right.at.y < -20.0
  expect telltale(:wheel_left, 1.0).left.turn == 90.0
    and telltale(:wheel_right, 1.0).right.turn == -90.0
  expect telltale(:sidestep_left, 1.0).left.at.x < -50.0
    and telltale(:sidestep_right, 1.0).right.at.x > 50.0

  (toes_in, heels_in, crossed) =
    (telltale(:reverse_trot, 1.0), telltale(:cancan, 1.0), telltale(:bow, 1.0))
  expect toes_in.left.turn < -30.0 and toes_in.right.turn > 30.0
  expect heels_in.left.turn > 30.0 and heels_in.right.turn < -30.0
  expect crossed.right.at.x < crossed.left.at.x
}

test "once he's dancing, his feet stride the way that he's going, or kick" {
  (routine, x, y, lift) = each(
    (Routine.trot, -17.0, 14.3, 1.2),
    (Routine.reverse_trot, -17.0, -12.5, 1.0),
    (Routine.sidestep_left, -24.8, 0.0, 1.1),
    (Routine.cancan, -29.0, 28.1, 29.4),
  )
  var dancer = Mind(routine, 60)
  for _ in 0..67 { dancer = dancer.next(Pull {}, [], routine) }
  foot = front_feet(dancer).left
  expect foot.at.distance_to(Vector { x, y }) < 0.1 and foot.lift.is_near(lift, 0.1)
}
