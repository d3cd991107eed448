// The kinds of number that the story, the timing and the smoke have in common.

pub type Percent = Int where 0 <= it <= 100
pub type FrameCount = Int where 1 <= it <= 1 << 56  // as far as a Size goes
pub type FrameNumber = Int where -(1 << 56) <= it <= 1 << 56
pub type FrameRate = Int where 1 <= it <= 1000
