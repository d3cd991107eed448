// Works out whether a story fits its times, before any frame is made. Nobody knows yet how soon a
// shape will form, so each is taken to use its whole allowance.
import ./timeline { Cue }

// `ready` and `needed` are the least moment and the least length that would do.
pub type Misfit = too_soon(name: Text, ready: Int) | too_short(needed: Int)

// Returns the first frame at which each shape is sure to be ready for its hold.
pub fn ready_frames(cues: [Cue]) -> List<Int> {
  var frames = List<Int>(), let_go = 0, release = 0
  for cue in cues {
    // The release before a shape gives way to its moment.
    ready = let_go + (if cue.moment is none { release } else { 0 }) + cue.allowance
    frames.push(ready)
    let_go = (cue.moment else ready) + cue.hold
    release = cue.release
  }

  frames
}

pub fn first_misfit(cues: [Cue], length: Size?) -> Misfit? {
  ready = ready_frames(cues)
  var needed = 0
  for i, cue in cues {
    if cue.moment is some(moment) and moment < ready[i] { return :too_soon(cue.name, ready[i]) }
    needed = (cue.moment else ready[i]) + cue.hold
  }

  if length is some(frames) and frames < needed { return :too_short(needed) }
  none
}
