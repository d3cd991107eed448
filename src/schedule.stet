// Works out whether a story fits its times, before any frame is made. Nobody knows yet how soon a
// shape will form, so each is taken to use its whole allowance.
import ./cue { Cue }

// `ready` and `needed` are the least moment and the least length that would do.
pub type Misfit = too_soon(name: Text, ready: Int) | too_short(needed: Int)

// The first frame of the clip at which a shape is sure to be ready for its hold.
pub spec fn ready_at(cues: [Cue], preroll: Size, shape: Int) -> Int {
  if not (0 <= shape < cues.size) { return 0 }
  cue = cues[shape]
  if shape == 0 { return max(cue.allowance - preroll, 0) }
  previous = cues[shape - 1]
  let_go = (previous.moment else ready_at(cues, preroll, shape - 1)) + previous.hold
  if cue.moment is none {
    let_go + previous.release + cue.allowance
  } else {
    let_go + cue.allowance
  }
}

pub spec fn is_in_time(cues: [Cue], preroll: Size, shape: Int) -> Bool {
  if 0 <= shape < cues.size and cues[shape].moment is some(moment) {
    moment >= ready_at(cues, preroll, shape)
  } else {
    true
  }
}

// The frames that are needed for the last shape to have its whole hold.
pub spec fn least_length(cues: [Cue], preroll: Size) -> Int {
  last = cues.last() else return 0
  (last.moment else ready_at(cues, preroll, cues.size - 1)) + last.hold
}

pub spec fn fits(cues: [Cue], length: Size?, preroll: Size) -> Bool {
  (every i in 0..cues.size { is_in_time(cues, preroll, i) })
    and if length is some(frames) { frames >= least_length(cues, preroll) }
}

pub fn ready_frames(cues: [Cue], preroll: Size) -> List<Int> {
  claim result.size == cues.size
    and every i, frame in result { frame == ready_at(cues, preroll, i) }

  var frames = List<Int>(), let_go = -preroll, release = 0
  for cue in cues {
    // The release before a shape gives way to its moment.
    formed = let_go + (if cue.moment is none { release } else { 0 }) + cue.allowance
    ready = max(formed, 0)  // A hold only counts once the pre-roll is over.
    frames.push(ready)
    let_go = (cue.moment else ready) + cue.hold
    release = cue.release
  }

  frames
}

pub fn first_misfit(cues: [Cue], length: Size?, preroll: Size = 0) -> Misfit? {
  claim (result is none) == fits(cues, length, preroll)
  claim if result is some(:too_soon(name, frame)) {
    any i, cue in cues {
      cue.name == name
        and frame == ready_at(cues, preroll, i)
        and not is_in_time(cues, preroll, i)
        and every earlier in 0..i { is_in_time(cues, preroll, earlier) }
    }
  }

  claim if result is some(:too_short(frames)) {
    frames == least_length(cues, preroll)
      and every i in 0..cues.size { is_in_time(cues, preroll, i) }
  }

  ready = ready_frames(cues, preroll)
  var needed = 0
  for i, cue in cues {
    if cue.moment is some(moment) and moment < ready[i] { return :too_soon(cue.name, ready[i]) }
    needed = (cue.moment else ready[i]) + cue.hold
  }

  if length is some(frames) and frames < needed { return :too_short(needed) }
  none
}
