// Works out whether a story fits its times, before any frame is made. Nobody knows yet how soon a
// shape will form, so each is taken to use its whole allowance.
import ./timeline { Cue }

// `needed` is the least number that would do.
pub type Misfit = too_short(needed: Int)

// Returns the first frame of each shape's hold, if every shape uses its whole allowance.
pub fn latest_holds(cues: [Cue]) -> List<Int> {
  var holds = List<Int>()
  for i, cue in cues {
    start = if i == 0 { 0 } else { holds[i - 1] + cues[i - 1].hold + cues[i - 1].release }
    holds.push(start + cue.allowance)
  }

  holds
}

pub fn first_misfit(cues: [Cue], length: Size?) -> Misfit? {
  holds = latest_holds(cues)
  needed = if cues.is_empty() { 0 } else { holds[cues.size - 1] + cues[cues.size - 1].hold }
  if length is some(frames) and frames < needed { return :too_short(needed) }
  none
}
