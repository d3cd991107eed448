// Shoots a story: the timeline says what each frame is for, and the stage makes it.
import io
import ./output
import ./smoke { Smoke }
import ./stage { Stage }
import ./story { Story }
import ./timeline { Timeline }

pub fn shoot(tale: Story, folder: io.Folder) -> Timeline uses files {
  // The frames that are saved are numbered from 0 with no gap, and are as many as the clip is long.
  claim before output.save_frame(_, number, _) { number == output.save_frame.calls.size }
  claim if succeeds { output.save_frame.calls.size == result.length() }

  // The whole pre-roll is played before the first of them, and none of it is saved.
  claim before output.save_frame(_, number, _) {
    Stage.advance.calls.size == tale.preroll + number + 1
  }

  // The clip has the story's shapes in the story's order, and each had its whole hold.
  claim if succeeds {
    result.takes.size == tale.cues.size and every i, each in result.takes {
      each.cue == tale.cues[i] and each.kept_its_times(result.length())
    }
  }

  // However long the pre-roll is, no shape is left out of the clip or seen for less than its hold.
  claim if succeeds {
    every each in result.takes { each.saved(:holding).size >= each.cue.hold }
  }

  // Whatever the smoke does, each shape is held from its moment, and the clip has its length. No
  // release gives way to anything else.
  claim every Stage.advance(_, shot) returned _ {
    every i, cue in tale.cues { shot.suits(i, cue) }
  }

  claim if succeeds and tale.length is some(frames) { result.length() == frames }
  claim if succeeds {
    result.asked_length == tale.length and every i, each in result.takes {
      if result.keeps_release(i) { each.releasing.size == each.cue.release }
    }
  }

  // The stage makes each frame that the timeline asks for, with the smoke aimed at that shape.
  claim before Timeline.record(so_far, _) {
    last Stage.advance(room, shot) returned _
      and so_far.next_shot() == shot
      and identical(room.tale, tale)
      and room.aim == shot.shape
  }

  // A frame is saved just after the stage has made it, and shows the smoke that was measured.
  claim before output.save_frame(_, number, picture) {
    last Stage.advance(room, shot) returned _
      and shot.number == number
      and room.frame == number
      and picture == room.picture()
  }

  // Each frame has the likeness that was measured for it.
  claim if succeeds {
    result.likenesses().size == tale.preroll + result.length()
      and Stage.advance.calls.size == tale.preroll + result.length()
      and every Stage.advance(_, shot) returned measured {
        result.likenesses().get(tale.preroll + shot.number) == measured
      }
  }

  // No frame's likeness is above the fullness of any part of its shape, apart from specks.
  claim every Stage.advance(room, shot) returned measured {
    room.fills_each_part(shot.shape, measured)
  }

  // So a shape that formed, even late, had every such part as full as its threshold in one frame
  // of its forming or its hold.
  claim if succeeds {
    every i, each in result.takes {
      each.outcome() == :never_formed
        or any Stage.advance(room, shot) returned _ {
          shot.shape == i
            and shot.phase is :forming | :holding
            and room.fills_each_part(i, each.cue.threshold)
        }
    }
  }

  // A frame's smoke is only puffed where the pipe has been since the frame before.
  claim before Smoke.puff(_, at, radius, _) {
    (frame, fps) = (Timeline.record.calls.size - tale.preroll, F64(tale.fps))
    stage.is_at_source(tale, F64(frame - 1) / fps, F64(frame) / fps, at, radius)
  }

  // The clip depends on nothing but the story: it reads no file, clock or random number.
  claim never uses files except [output.save_frame]

  var clip = Timeline.new(tale.cues, tale.length, tale.preroll), room = Stage.new(tale)
  while clip.next_shot() is some(shot) {
    invariant identical(room.tale, tale) and clip.asked_length == tale.length
    invariant clip.preroll == tale.preroll and clip.length() == output.save_frame.calls.size
    invariant Stage.advance.calls.size == tale.preroll + clip.next_frame
    invariant Timeline.record.calls.size == Stage.advance.calls.size
    invariant clip.likenesses().size == Stage.advance.calls.size
    invariant every Stage.advance(_, made) returned measured {
      clip.likenesses().get(tale.preroll + made.number) == measured
    }

    invariant every Stage.advance(seen, made) returned measured {
      seen.fills_each_part(made.shape, measured)
    }

    invariant if clip.next_shot() is some(next) { next.starts_afresh() or room.aim == next.shape }
    invariant clip.takes.size == tale.cues.size
      and every i, each in clip.takes { each.cue == tale.cues[i] }
    invariant every Stage.advance(_, made) returned _ {
      every i, cue in tale.cues { made.suits(i, cue) }
    }

    invariant every i, each in clip.takes {
      each.outcome() == :never_formed
        or any Stage.advance(seen, made) returned _ {
          made.shape == i
            and made.phase is :forming | :holding
            and seen.fills_each_part(i, each.cue.threshold)
        }
    }

    prove every i, cue in tale.cues { shot.suits(i, cue) }
    likeness = room.advance(shot)
    if shot.number >= 0 { output.save_frame(folder, shot.number, room.picture()) }
    clip.record(likeness)
  }

  clip
}
