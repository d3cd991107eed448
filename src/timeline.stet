// Decides what each frame of the clip is for. It knows nothing of smoke: it's only told how well
// each finished frame matched its shape. The clip starts at frame 0, so a pre-roll's frames have
// negative numbers.
import ./cue { Cue }
import ./schedule
import ./units { FrameNumber, Percent }

pub type Phase = waiting | forming | holding | releasing
pub type Outcome = formed | formed_late | never_formed

// How a shape's release ends. A number is the first frame that's no longer the shape's.
pub type Ending = as_asked | cut_at(Size) | exactly_at(Size)

// One shape's part of the story so far, as the likeness of each frame in each phase.
pub type Take {
  pub readonly cue: Cue,
  pub readonly ending: Ending,
  // its first frame, or until its turn comes, the latest that could be
  pub readonly first: FrameNumber,
  pub readonly waiting: List<Percent> = [],
  pub readonly forming: List<Percent> = [],
  pub readonly holding: List<Percent> = [],
  pub readonly releasing: List<Percent> = [],
}
  // A hold begins only after a frame that passed, or when the allowance has run out.
  claim if @holding.size > 0 {
    @forming.size == @cue.allowance or any likeness in @forming { likeness >= @cue.threshold }
  }
  // Nobody is kept waiting, either past the allowance or after a frame that passed.
  claim @forming.size <= @cue.allowance
  claim every i in 0..@forming.size - 1 { @forming[i] < @cue.threshold }
  // A shape isn't let go until it has had its whole hold.
  claim if @releasing.size > 0 { @holding.size == @hold_length() }
  claim @holding.size <= @hold_length() and @releasing.size <= @release_length()
  // Forming begins when the wait is over.
  claim @waiting.size <= @wait_length()
  claim if @forming.size > 0 { @waiting.size == @wait_length() }
  // There's room for the whole allowance and the whole hold.
  claim @latest_let_go() <= @latest_end()

pub fn Take.frame_count(self) -> Int {
  claim result == @likenesses().size

  @waiting.size + @forming.size + @holding.size + @releasing.size
}

pub spec fn Take.likenesses(self) -> [Percent] { @waiting + @forming + @holding + @releasing }

// The likenesses of those frames of a phase that are in the clip, and not in the pre-roll.
pub fn Take.saved(self, phase: Phase) -> [Percent] {
  match phase {
    :waiting => from_frame_zero(@waiting, @first)
    :forming => from_frame_zero(@forming, @first + @waiting.size)
    :holding => from_frame_zero(@holding, @first + @waiting.size + @forming.size)
    :releasing => @releasing  // The hold before it always reaches into the clip.
  }
}

fn from_frame_zero(likenesses: [Percent], first: Int) -> [Percent] {
  likenesses[(-first).clamp(0, likenesses.size)..]
}

pub fn Take.saved_count(self) -> Int {
  claim result == max(@first + @frame_count(), 0) - max(@first, 0)

  @saved(:waiting).size + @saved(:forming).size + @saved(:holding).size + @saved(:releasing).size
}

// The frame after its hold, if it uses its whole allowance.
spec fn Take.latest_let_go(self) -> Int {
  (@cue.moment else max(@first + @cue.allowance, 0)) + @cue.hold
}

// The frame after its release, in that case.
spec fn Take.latest_end(self) -> Int {
  match @ending {
    :as_asked => @latest_let_go() + @cue.release
    :cut_at(frame) => frame
    :exactly_at(frame) => frame
  }
}

pub fn Take.wait_length(self) -> Int {
  if @cue.moment is some(moment) { moment - @cue.allowance - @first } else { 0 }
}

// A shape that forms before its moment is held that much longer, and so is one that forms before
// the clip starts, or it would hardly be seen. So this and the release's length are only settled
// once the forming is over.
pub fn Take.hold_length(self) -> Int {
  if @cue.moment is none { return @cue.hold + max(-(@first + @forming.size), 0) }
  @cue.hold + @cue.allowance - @forming.size
}

pub fn Take.release_length(self) -> Int {
  let_go = @first + @wait_length() + @forming.size + @hold_length()
  match @ending {
    :as_asked => @cue.release
    :cut_at(frame) => min(@cue.release, frame - let_go)
    :exactly_at(frame) => frame - let_go
  }
}

// Returns the phase of the shape's next frame, or none if it has had them all.
pub fn Take.next_phase(self) -> Phase? {
  claim (result is none)
    == (@holding.size == @hold_length() and @releasing.size == @release_length())

  if @waiting.size < @wait_length() { return :waiting }
  has_passed = @forming.last() is some(likeness) and likeness >= @cue.threshold
  if not has_passed and @forming.size < @cue.allowance { return :forming }
  if @holding.size < @hold_length() { return :holding }
  if @releasing.size < @release_length() { return :releasing }
  none
}

fn Take.record(edit self, likeness: Percent) {
  require @next_phase() is not none
  claim @ending == old @ending and @first == old @first
  claim @cue == old @cue and @frame_count() == (old self).frame_count() + 1
  claim @likenesses() == (old self).likenesses() + [likeness]

  match @next_phase() else panic("the shape has had all its frames") {
    :waiting => @waiting.push(likeness)
    :forming => @forming.push(likeness)
    :holding => @holding.push(likeness)
    :releasing => @releasing.push(likeness)
  }
}

// Whether a shape that's over had its whole hold, in a clip of this length. With a moment, its
// forming began one allowance before it, and its hold ended one hold after it. Without one, it was
// held for just that many of the frames from 0 on.
pub spec fn Take.kept_its_times(self, length: Int) -> Bool {
  began = @first + @waiting.size
  held_from = began + @forming.size
  moment = @cue.moment
    else return @waiting.is_empty() and held_from + @holding.size == max(held_from, 0) + @cue.hold

  began == moment - @cue.allowance
    and held_from + @holding.size == moment + @cue.hold
    and @holding.size >= @cue.hold
    and moment + @cue.hold <= length
}

// The best likeness that the smoke reached while it was formed or held.
pub fn Take.best(self) -> Percent {
  claim every likeness in @forming + @holding { likeness <= result }
  claim result == 0 or (@forming + @holding).has(result)

  max(@forming.max() else 0, @holding.max() else 0)
}

pub fn Take.outcome(self) -> Outcome {
  claim (result == :formed) == any likeness in @forming { likeness >= @cue.threshold }
  claim (result == :never_formed)
    == every likeness in @forming + @holding { likeness < @cue.threshold }

  if @forming.any(likeness => likeness >= @cue.threshold) { return :formed }
  if @holding.any(likeness => likeness >= @cue.threshold) { return :formed_late }
  :never_formed
}

// A frame that's to be made. `number` is its place in the clip, `shape` is the place of its cue,
// and `frames_in` is its place in its phase. All count from 0.
pub data Shot { number: FrameNumber, shape: Size, phase: Phase, frames_in: Size }

// Returns true for a shape's first frame, and for the first of its forming if it waited.
pub fn Shot.starts_afresh(self) -> Bool { @phase is :waiting | :forming and @frames_in == 0 }

// Whether a frame is right for that shape's moment. The shape only waits until one allowance before
// the moment, and has every frame from the moment for its whole hold.
pub spec fn Shot.suits(self, shape: Int, cue: Cue) -> Bool {
  moment = cue.moment else return not (@shape == shape and @phase is :waiting)
  (if @shape == shape { (@phase is :waiting) == (@number < moment - cue.allowance) })
    and if moment <= @number < moment + cue.hold { @shape == shape and @phase is :holding }
}

pub type Timeline {
  pub readonly takes: List<Take>,
  pub readonly next_frame: FrameNumber,
  pub readonly preroll: ProofOnly<Size>,
  pub readonly asked_length: ProofOnly<Size?>,
  current: Size = 0,
}
  // Every frame so far belongs to a shape.
  claim @preroll + @next_frame == @takes.sum(each => each.frame_count())
  // The shapes' counts of saved frames add up to the clip's length.
  claim @length() == @takes.sum(each => each.saved_count())
  // The shapes before the current one are over, and those after it haven't had a frame.
  claim @current <= @takes.size
  claim every i, each in @takes { (each.next_phase() is none) == (i < @current) }
  claim every i, each in @takes {
    if i > @current { each.frame_count() == 0 }
  }
  // Each shape starts where the one before it stops, and those to come have room.
  claim if @takes.size > 0 { @takes[0].first == -@preroll }
  claim every i in 1..@takes.size {
    if i <= @current {
      @takes[i].first == @takes[i - 1].first + @takes[i - 1].frame_count()
    } else {
      @takes[i].first >= @takes[i - 1].latest_end()
    }
  }
  claim if @takes.size > 0 {
    latest = @takes[min(@current, @takes.size - 1)]
    @next_frame == latest.first + latest.frame_count()
  }
  claim every i, each in @takes {
    if i < @current { each.first + each.frame_count() <= @next_frame }
  }
  // A release only gives way to the next shape's moment, or to the clip's length.
  claim every i, each in @takes {
    match each.ending {
      :as_asked => @keeps_release(i)
      :cut_at(frame) => i + 1 < @takes.size
        and @takes[i + 1].cue.moment is some(moment)
        and frame == moment - @takes[i + 1].cue.allowance
      :exactly_at(frame) => i + 1 == @takes.size and @asked_length == frame
    }
  }

// The number of frames so far that are in the clip.
pub fn Timeline.length(self) -> Size { max(@next_frame, 0) }

pub spec fn Timeline.keeps_release(self, shape: Int) -> Bool {
  if @takes.get(shape + 1) is some(next) { next.cue.moment is none } else { @asked_length is none }
}

// The likeness of each frame so far, in order, starting with the pre-roll's.
pub spec fn Timeline.likenesses(self) -> [Percent] { @takes.flat_map(each => each.likenesses()) }

// `length` is the number of frames that the clip has to have, if there is one.
pub fn Timeline.new(cues: [Cue], length: Size? = none, preroll: Size = 0) -> Timeline {
  require schedule.first_misfit(cues, length, preroll) is none
  claim result.likenesses() == []
  claim result.next_frame == -preroll and result.takes.size == cues.size
  claim every i, cue in cues { result.takes[i].cue == cue }
  claim result.asked_length == length and result.preroll == preroll

  ready = schedule.ready_frames(cues, preroll)
  Timeline {
    takes: List.filled_by(cues.size, i => {
      first = if i == 0 { -preroll } else { (cues[i].moment else ready[i]) - cues[i].allowance }
      Take { cue: cues[i], ending: ending_of(cues, i, length), first }
    }),
    next_frame: -preroll,
    preroll: proof_only(preroll),
    asked_length: proof_only(length),
  }
}

fn ending_of(cues: [Cue], shape: Size, length: Size?) -> Ending {
  if cues.get(shape + 1) is some(next) {
    if next.moment is some(moment) { return :cut_at(moment - next.allowance) }
  } else if length is some(frames) {
    return :exactly_at(frames)
  }

  :as_asked
}

// Returns the next frame to make, or none if the clip is over.
pub fn Timeline.next_shot(self) -> Shot? {
  // The clip doesn't end until every shape has had its whole hold and release.
  claim (result is none) == every each in @takes {
    each.holding.size == each.hold_length() and each.releasing.size == each.release_length()
  }

  // A frame goes to the first shape that isn't over.
  claim if result is some(shot) {
    shot.number == @next_frame
      and shot.shape < @takes.size
      and @takes[shot.shape].next_phase() == shot.phase
      and every i in 0..shot.shape { @takes[i].next_phase() is none }
  }

  claim if result is some(shot) {
    shot.starts_afresh()
      == (@takes[shot.shape].frame_count() == 0
        or shot.phase is :forming and @takes[shot.shape].forming.is_empty())
  }

  // By then each shape has kept its times, and the clip has the length that was asked for.
  claim if result is none {
    every i, each in @takes {
      each.kept_its_times(@length())
        and if @keeps_release(i) { each.releasing.size == each.cue.release }
    }
  }

  claim if result is none and @takes.size > 0 and @asked_length is some(frames) {
    @length() == frames
  }

  claim if result is some(shot) {
    every i, each in @takes { shot.suits(i, each.cue) }
  }

  // A shape whose turn hasn't come yet can't be due.
  prove every i in @current + 1..@takes.size { @next_frame < @takes[i].first }

  current = try @takes.get(@current)
  phase = current.next_phase() else panic("the current shape isn't over")
  frames_in = match phase {
    :waiting => current.waiting.size
    :forming => current.forming.size
    :holding => current.holding.size
    :releasing => current.releasing.size
  }

  Shot { number: @next_frame, shape: @current, phase, frames_in }
}

// Records that the next shot has been made, and how well it matched its shape.
pub fn Timeline.record(edit self, likeness: Percent) {
  require @next_shot() is not none
  claim @likenesses() == (old self).likenesses() + [likeness]
  claim @next_frame == old @next_frame + 1 and @takes.size == (old @takes).size
  claim every i, each in @takes { each.cue == (old @takes)[i].cue }
  claim @asked_length == old @asked_length and @preroll == old @preroll

  // The likeness goes to that shot's shape, and to no other.
  claim if (old self).next_shot() is some(shot) {
    @takes[shot.shape].likenesses() == (old @takes)[shot.shape].likenesses() + [likeness]
      and every i, each in @takes {
        i == shot.shape or each == Take { ..(old @takes)[i], first: each.first }
      }
  }

  // The shape only changes with a fresh start.
  claim if (old self).next_shot() is some(shot) and @next_shot() is some(next) {
    next.starts_afresh() or next.shape == shot.shape
  }

  // Only a frame of a shape's own forming or hold can pass it.
  claim if (old self).next_shot() is some(shot) {
    every i, each in @takes {
      if each.outcome() != :never_formed and (old @takes)[i].outcome() == :never_formed {
        i == shot.shape and shot.phase is :forming | :holding and likeness >= each.cue.threshold
      }
    }
  }

  @takes[@current].record(likeness)
  @next_frame += 1
  if @takes[@current].next_phase() is none {
    @current += 1
    if @current < @takes.size { @takes[@current].first = @next_frame }
  }

  proof goes_last(old @takes, @takes, old @current, likeness)
}

// A likeness that's added to the last shape that has any frames comes last in the clip.
proof fn goes_last(earlier: [Take], later: [Take], shape: Int, likeness: Percent) {
  require later.size == earlier.size, 0 <= shape < earlier.size
  require later[shape].likenesses() == earlier[shape].likenesses() + [likeness]
  require every i in 0..shape { later[i].likenesses() == earlier[i].likenesses() }
  require every i in shape + 1..later.size {
    earlier[i].likenesses() == [] and later[i].likenesses() == []
  }

  claim later.flat_map(each => each.likenesses())
    == earlier.flat_map(each => each.likenesses()) + [likeness]

  last = later.size - 1
  if shape < last {
    goes_last(earlier[..last], later[..last], shape, likeness)
  } else {
    flat_map_same(
      earlier[..last],
      each => each.likenesses(),
      later[..last],
      each => each.likenesses(),
    )
  }
}
