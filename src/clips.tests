// Plays a timeline without any smoke, for the tests of the timing and of the report.
import ./cue { Cue }
import ./shot { Shot }
import ./timeline { Timeline }
import ./units { Percent }

// Plays a whole clip, whose frames have these likenesses and then 0, from the start of its
// pre-roll.
pub fn play(
  cues: [Cue],
  likenesses: [Percent],
  length: Size? = none,
  preroll: Size = 0,
) -> (Timeline, List<Shot>) {
  var clip = Timeline.new(cues, length, preroll), shots = List<Shot>()
  while clip.next_shot() is some(shot) {
    shots.push(shot)
    clip.record(likenesses.get(preroll + shot.number) else 0)
  }

  (clip, shots)
}
