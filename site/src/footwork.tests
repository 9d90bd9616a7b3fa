fn differs(a: Foot, b: Foot) -> Bool {
  a.at.distance_to(b.at) > 12.0 or (a.turn - b.turn).abs() > 15.0
}

test "no two opening steps look alike, or like standing, at any point in the beat" {
  ticks = each(8..40)
  poses = Routine.all.map(routine => opening_step(routine, ticks)) + [standing]
  for i, pose in poses {
    expect poses[..i].all(
      other => differs(pose.left, other.left) or differs(pose.right, other.right)
    )
  }
}
