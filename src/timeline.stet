// Decides what each frame of the clip is for. It knows nothing of smoke: it's only told how well
// each finished frame matched its shape. The clip starts at frame 0, so a pre-roll's frames have
// negative numbers.
import ./cue { Cue }
import ./schedule
import ./shot { Shot }
import ./takes { Ending, Take }
import ./units { FrameNumber, Percent }

pub type Timeline {
  pub readonly takes: List<Take>,
  pub readonly next_frame: FrameNumber,
  pub readonly preroll: ProofOnly<Size>,
  pub readonly asked_length: ProofOnly<Size?>,
  current: Size = 0,
}
  // Every frame so far belongs to a shape.
  claim @preroll + @next_frame == @takes.sum(each => each.frame_count())
  // The shapes' counts of saved frames add up to the clip's length.
  claim @length() == @takes.sum(each => each.saved_count())
  // The shapes before the current one are over, and those after it haven't had a frame.
  claim @current <= @takes.size
  claim every i, each in @takes { (each.next_phase() is none) == (i < @current) }
  claim every i, each in @takes {
    if i > @current { each.frame_count() == 0 }
  }
  // Each shape starts where the one before it stops, and those to come have room.
  claim if @takes.size > 0 { @takes[0].first == -@preroll }
  claim every i in 1..@takes.size {
    if i <= @current {
      @takes[i].first == @takes[i - 1].first + @takes[i - 1].frame_count()
    } else {
      @takes[i].first >= @takes[i - 1].latest_end()
    }
  }
  claim if @takes.size > 0 {
    latest = @takes[min(@current, @takes.size - 1)]
    @next_frame == latest.first + latest.frame_count()
  }
  claim every i, each in @takes {
    if i < @current { each.first + each.frame_count() <= @next_frame }
  }
  // A release only gives way to the next shape's moment, or to the clip's length.
  claim every i, each in @takes {
    match each.ending {
      :as_asked => @keeps_release(i)
      :cut_at(frame) => i + 1 < @takes.size
        and @takes[i + 1].cue.moment is some(moment)
        and frame == moment - @takes[i + 1].cue.allowance
      :exactly_at(frame) => i + 1 == @takes.size and @asked_length == frame
    }
  }

// The number of frames so far that are in the clip.
pub fn Timeline.length(self) -> Size { max(@next_frame, 0) }

pub spec fn Timeline.keeps_release(self, shape: Int) -> Bool {
  if @takes.get(shape + 1) is some(next) { next.cue.moment is none } else { @asked_length is none }
}

// The likeness of each frame so far, in order, starting with the pre-roll's.
pub spec fn Timeline.likenesses(self) -> [Percent] { @takes.flat_map(each => each.likenesses()) }

// `length` is the number of frames that the clip has to have, if there is one.
pub fn Timeline.new(cues: [Cue], length: Size? = none, preroll: Size = 0) -> Timeline {
  require schedule.first_misfit(cues, length, preroll) is none
  claim result.likenesses() == []
  claim result.next_frame == -preroll and result.takes.size == cues.size
  claim every i, cue in cues { result.takes[i].cue == cue }
  claim result.asked_length == length and result.preroll == preroll

  ready = schedule.ready_frames(cues, preroll)
  Timeline {
    takes: List.filled_by(cues.size, i => {
      proof leaves_room(cues, length, preroll, i)
      first = if i == 0 { -preroll } else { (cues[i].moment else ready[i]) - cues[i].allowance }
      Take.new(cues[i], ending_of(cues, i, length), first)
    }),
    next_frame: -preroll,
    preroll: proof_only(preroll),
    asked_length: proof_only(length),
  }
}

fn ending_of(cues: [Cue], shape: Size, length: Size?) -> Ending {
  if cues.get(shape + 1) is some(next) {
    if next.moment is some(moment) { return :cut_at(moment - next.allowance) }
  } else if length is some(frames) {
    return :exactly_at(frames)
  }

  :as_asked
}

// In a story that fits, each shape has room before the next one's moment, or the clip's end.
proof fn leaves_room(cues: [Cue], length: Size?, preroll: Size, shape: Size) {
  require schedule.fits(cues, length, preroll), shape < cues.size
  claim {
    cue = cues[shape]
    held_from = cue.moment else schedule.ready_at(cues, preroll, shape)
    first = if shape == 0 { -preroll } else { held_from - cue.allowance }
    takes.has_room(cue, ending_of(cues, shape, length), first)
  }

  prove schedule.is_in_time(cues, preroll, shape + 1)
}

// Returns the next frame to make, or none if the clip is over.
pub fn Timeline.next_shot(self) -> Shot? {
  // The clip doesn't end until every shape has had its whole hold and release.
  claim (result is none) == every each in @takes {
    each.holding.size == each.hold_length() and each.releasing.size == each.release_length()
  }

  // A frame goes to the first shape that isn't over.
  claim if result is some(shot) {
    shot.number == @next_frame
      and shot.shape < @takes.size
      and @takes[shot.shape].next_phase() == shot.phase
      and every i in 0..shot.shape { @takes[i].next_phase() is none }
  }

  claim if result is some(shot) {
    shot.starts_afresh()
      == (@takes[shot.shape].frame_count() == 0
        or shot.phase is :forming and @takes[shot.shape].forming.is_empty())
  }

  // By then each shape has kept its times, and the clip has the length that was asked for.
  claim if result is none {
    every i, each in @takes {
      each.kept_its_times(@length())
        and if @keeps_release(i) { each.releasing.size == each.cue.release }
    }
  }

  claim if result is none and @takes.size > 0 and @asked_length is some(frames) {
    @length() == frames
  }

  claim if result is some(shot) {
    every i, each in @takes { shot.suits(i, each.cue) }
  }

  // A shape whose turn hasn't come yet can't be due.
  prove every i in @current + 1..@takes.size { @next_frame < @takes[i].first }

  current = try @takes.get(@current)
  phase = current.next_phase() else panic("the current shape isn't over")
  frames_in = match phase {
    :waiting => current.waiting.size
    :forming => current.forming.size
    :holding => current.holding.size
    :releasing => current.releasing.size
  }

  Shot { number: @next_frame, shape: @current, phase, frames_in }
}

// Records that the next shot has been made, and how well it matched its shape.
pub fn Timeline.record(edit self, likeness: Percent) {
  require @next_shot() is not none
  claim @likenesses() == (old self).likenesses() + [likeness]
  claim @next_frame == old @next_frame + 1 and @takes.size == (old @takes).size
  claim every i, each in @takes { each.cue == (old @takes)[i].cue }
  claim @asked_length == old @asked_length and @preroll == old @preroll

  // The likeness goes to that shot's shape, and to no other.
  claim if (old self).next_shot() is some(shot) {
    @takes[shot.shape].likenesses() == (old @takes)[shot.shape].likenesses() + [likeness]
      and every i, each in @takes { i == shot.shape or each.only_moved_from((old @takes)[i]) }
  }

  // The shape only changes with a fresh start.
  claim if (old self).next_shot() is some(shot) and @next_shot() is some(next) {
    next.starts_afresh() or next.shape == shot.shape
  }

  // Only a frame of a shape's own forming or hold can pass it.
  claim if (old self).next_shot() is some(shot) {
    every i, each in @takes {
      if each.outcome() != :never_formed and (old @takes)[i].outcome() == :never_formed {
        i == shot.shape and shot.phase is :forming | :holding and likeness >= each.cue.threshold
      }
    }
  }

  @takes[@current].record(likeness)
  @next_frame += 1
  if @takes[@current].next_phase() is none {
    @current += 1
    if @current < @takes.size { @takes[@current].start_at(@next_frame) }
  }

  proof goes_last(old @takes, @takes, old @current, likeness)
}

// A likeness that's added to the last shape that has any frames comes last in the clip.
proof fn goes_last(earlier: [Take], later: [Take], shape: Int, likeness: Percent) {
  require later.size == earlier.size, 0 <= shape < earlier.size
  require later[shape].likenesses() == earlier[shape].likenesses() + [likeness]
  require every i in 0..shape { later[i].likenesses() == earlier[i].likenesses() }
  require every i in shape + 1..later.size {
    earlier[i].likenesses() == [] and later[i].likenesses() == []
  }

  claim later.flat_map(each => each.likenesses())
    == earlier.flat_map(each => each.likenesses()) + [likeness]

  last = later.size - 1
  if shape < last {
    goes_last(earlier[..last], later[..last], shape, likeness)
  } else {
    flat_map_same(
      earlier[..last],
      each => each.likenesses(),
      later[..last],
      each => each.likenesses(),
    )
  }
}
