// The horse's four legs.
import ../footwork { Foot }
import ./perspective { Spot }
import ./sausage { Part, Sausage, ball }

fn sole_of(body: Spot, heading: F64, foot: Foot) -> Spot {
  Spot { floor: body.floor + foot.at.turned(heading), height: foot.lift * 1.3 + 6.0 }
}

// Both actors' knees bend forward, as no horse's would.
fn trouser_leg(body: Spot, heading: F64, cuff: Spot, side: F64) -> List<Sausage> {
  hip = body.moved(heading, rightward: side * 15.0, up: -18.0)
  knee =
    hip.toward(cuff, 0.5).moved(heading, forward: max(70.0 - hip.height + cuff.height, 4.0) * 0.45)
  paint = if hip.floor.y > body.floor.y + 4.0 { sausage.Paint.shaded_hide } else { :hide }
  [Sausage(hip, 15.0, knee, 11.0, paint), Sausage(knee, 11.0, cuff, 10.0, paint)]
}

pub fn front_leg(chest: Spot, heading: F64, foot: Foot, side: F64) -> Part {
  sole = sole_of(chest, heading, foot)
  (heel, toe) =
    (sole.moved(heading + foot.turn, forward: -6.0), sole.moved(heading + foot.turn, forward: 22.0))
  (shin, cuff) = (sole.moved(heading, up: 11.0), sole.moved(heading, up: 28.0))
  shoe = [
    Sausage(sole, 5.0, cuff, 5.0, :teal),
    ball(shin, 3.5, :hide),
    ball(heel, 7.0, :red),
    Sausage(sole, 6.0, toe, 7.0, :black),
    ball(toe, 7.0, :white),
  ]
  Part { at: sole, sausages: shoe + trouser_leg(chest, heading, cuff, side) }
}

pub fn hind_leg(rump: Spot, heading: F64, foot: Foot, side: F64) -> Part {
  sole = sole_of(rump, heading, foot)
  hoof =
    Sausage(sole.moved(heading, forward: -3.0), 10.0, sole.moved(heading, forward: 7.0), 9.0, :hoof)
  Part {
    at: sole,
    sausages: [hoof] + trouser_leg(rump, heading, sole.moved(heading, up: 13.0), side),
  }
}
