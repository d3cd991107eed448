// The timing starts from cues. The schedule checks that they fit, and the timeline plays them.
import ./units { FrameCount, Percent }

// What the animator asked of one shape. Its times are in frames.
pub data Cue {
  name: Text,
  threshold: Percent,
  allowance: FrameCount,
  hold: FrameCount,
  release: Size,
  moment: Size? = none,  // the frame from which it has to be held
}
