// What the timeline asks the stage for: one frame, in one phase of one shape.
import ./cue { Cue }
import ./units { FrameNumber }

// A shape goes through these in order.
pub type Phase = waiting | forming | holding | releasing

// A frame that's to be made. `number` is its place in the clip, `shape` is the place of its cue,
// and `frames_in` is its place in its phase. All count from 0.
pub data Shot { number: FrameNumber, shape: Size, phase: Phase, frames_in: Size }

// Returns true for a shape's first frame, and for the first of its forming if it waited.
pub fn Shot.starts_afresh(self) -> Bool { @phase is :waiting | :forming and @frames_in == 0 }

// Whether a frame is right for that shape's moment. The shape only waits until one allowance before
// the moment, and has every frame from the moment for its whole hold.
pub spec fn Shot.suits(self, shape: Int, cue: Cue) -> Bool {
  moment = cue.moment else return not (@shape == shape and @phase is :waiting)
  (if @shape == shape { (@phase is :waiting) == (@number < moment - cue.allowance) })
    and if moment <= @number < moment + cue.hold { @shape == shape and @phase is :holding }
}
