import ../rules/understudy

test "the horse's two haunches are drawn exactly over the recorded places" {
  frames = understudy.perform(:gala, 1).frames
  for tick in 0..frames.size by 7 {
    now = frames[tick]
    haunches = pose(now).filter(shape => shape.from_radius == girth and shape.from == shape.to)
    places = haunches.map(shape => shape.from.floor)
    expect places.size == 2 and places.has(now.horse.front) and places.has(now.horse.hind)
  }
}
