// Shoots a story: the timeline says what each frame is for, and the stage makes it.
import ./output
import ./stage { Stage }
import ./story { Story }
import ./timeline { Timeline }

pub fn shoot(tale: Story, folder: Path) -> Timeline {
  // The frames that are saved are numbered from 0 with no gap, and are as many as the clip is long.
  claim before output.save_frame(_, number, _) { number == output.save_frame.calls.size }
  claim if succeeds { output.save_frame.calls.size == result.length }

  // The clip has the story's shapes in the story's order, and each had its whole hold.
  claim if succeeds {
    result.takes.size == tale.cues.size and every i, each in result.takes {
      each.cue == tale.cues[i] and each.holding.size == each.cue.hold
    }
  }

  var clip = Timeline.new(tale.cues), room = Stage.new(tale)
  while clip.next_shot() is some(shot) {
    likeness = room.advance(shot)
    output.save_frame(folder, shot.number, room.picture())
    clip.record(likeness)
  }

  clip
}
