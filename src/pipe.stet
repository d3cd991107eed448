// Says where the pipe is at each time. Places are in pixels, and times are in seconds.
import ./outline { Point }

pub data Waypoint { time: F64, place: Point }

pub data Pipe { waypoints: List<Waypoint> } where waypoints.size > 0 and times_increase(waypoints)

spec fn increases(waypoints: [Waypoint]) -> Bool {
  every i in 1..waypoints.size { waypoints[i - 1].time < waypoints[i].time }
}

pub fn times_increase(waypoints: [Waypoint]) -> Bool {
  claim result == increases(waypoints)

  for i in 1..waypoints.size {
    if not (waypoints[i - 1].time < waypoints[i].time) { return false }
  }

  true
}

// The number of waypoints that the pipe has reached by this time.
fn Pipe.reached(self, time: F64) -> Size {
  claim result <= @waypoints.size
  claim every i, each in @waypoints { (each.time <= time) == (i < result) }

  @waypoints.partition_point(each => each.time <= time)
}

// It goes straight from each waypoint to the next, and rests before the first and after the last.
pub fn Pipe.place_at(self, time: F64) -> Point {
  reached = @reached(time)
  if reached == 0 { return @waypoints[0].place }
  from = @waypoints[reached - 1]
  to = @waypoints.get(reached) else return from.place
  from.place.mix(to.place, (time - from.time) / (to.time - from.time))
}

// A stretch of time, such as a frame or a step of the simulation.
pub data Interval { from: F64, to: F64 } where -1.0e18 <= from <= to <= 1.0e18

// The time from the frame before to this one.
pub fn Interval.of_frame(number: Int, fps: Int) -> Interval {
  Interval { from: F64(number - 1) / F64(fps), to: F64(number) / F64(fps) }
}

// The time that's this share of the way through. Rounding can't take it past the end.
fn Interval.at(self, share: F64) -> F64 {
  require 0.0 <= share <= 1.0
  claim @from <= result <= @to

  min(@from + (@to - @from) * share, @to)
}

// Returns one of `count` equal pieces.
pub fn Interval.piece(self, index: Int, count: Int) -> Interval {
  claim @from <= result.from and result.to <= @to

  Interval { from: @at(F64(index) / F64(count)), to: @at(F64(index + 1) / F64(count)) }
}

// A share of some smoke, and when it leaves the pipe.
pub data Puff { time: F64, share: F64 }

// Spreads an interval's smoke evenly over its time, in puffs that are at most `spacing` apart along
// the pipe's way. So a fast pipe leaves a trail, and not a row of dots.
pub fn Pipe.puffs(self, during: Interval, spacing: F64) -> List<Puff> {
  claim every puff in result { during.from <= puff.time <= during.to }

  passed = @waypoints[@reached(during.from)..@reached(during.to)]
  turns = [during.from] + passed.map(each => each.time) + [during.to]
  prove every time in turns { during.from <= time <= during.to }
  places = turns.map(time => @place_at(time))

  // Several puffs in one place would round differently from a source that never moves.
  if places.all(place => place == places[0]) { return [Puff { time: during.to, share: 1.0 }] }

  var puffs = List<Puff>()
  for i in 1..turns.size {
    leg = Interval { from: turns[i - 1], to: turns[i] }
    gaps = (places[i] - places[i - 1]).length() / spacing
    count = 1 + (gaps.floor().to_int() else panic("the places are in the picture"))
    share = (leg.to - leg.from) / (during.to - during.from) / F64(count)
    for index in 0..count {
      puffs.push(Puff { time: leg.at((F64(index) + 0.5) / F64(count)), share })
    }
  }

  puffs
}
