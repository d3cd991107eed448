// Follows one shape through its phases. The timeline says where it starts and how it has to end.
import ./cue { Cue }
import ./shot { Phase }
import ./units { FrameNumber, Percent }

pub type Outcome = formed | formed_late | never_formed

// How a shape's release ends. A number is the first frame that's no longer the shape's.
pub type Ending = as_asked | cut_at(Size) | exactly_at(Size)

// One shape's part of the story so far, as the likeness of each frame in each phase.
pub type Take {
  pub readonly cue: Cue,
  pub readonly ending: Ending,
  // its first frame, or until its turn comes, the latest that could be
  pub readonly first: FrameNumber,
  pub readonly waiting: List<Percent> = [],
  pub readonly forming: List<Percent> = [],
  pub readonly holding: List<Percent> = [],
  pub readonly releasing: List<Percent> = [],
}
  // A hold begins only after a frame that passed, or when the allowance has run out.
  claim if @holding.size > 0 {
    @forming.size == @cue.allowance or any likeness in @forming { likeness >= @cue.threshold }
  }
  // Nobody is kept waiting, either past the allowance or after a frame that passed.
  claim @forming.size <= @cue.allowance
  claim every i in 0..@forming.size - 1 { @forming[i] < @cue.threshold }
  // A shape isn't let go until it has had its whole hold.
  claim if @releasing.size > 0 { @holding.size == @hold_length() }
  claim @holding.size <= @hold_length() and @releasing.size <= @release_length()
  // Forming begins when the wait is over.
  claim @waiting.size <= @wait_length()
  claim if @forming.size > 0 { @waiting.size == @wait_length() }
  // There's room for the whole allowance and the whole hold.
  claim @latest_let_go() <= @latest_end()

// `first` is the latest frame at which it could start.
pub fn Take.new(cue: Cue, ending: Ending, first: FrameNumber) -> Take {
  proved require has_room(cue, ending, first)

  Take { cue, ending, first }
}

// Whether a shape that starts at that frame can have its whole allowance and its whole hold.
pub spec fn has_room(cue: Cue, ending: Ending, first: Int) -> Bool {
  held_from = cue.moment else max(first + cue.allowance, 0)
  first + cue.allowance <= held_from and match ending {
    :as_asked => true
    :cut_at(frame) | :exactly_at(frame) => held_from + cue.hold <= frame
  }
}

// Its turn has come, which is sooner than it was laid out for if an earlier shape formed early.
pub fn Take.start_at(edit self, frame: FrameNumber) {
  proved require @frame_count() == 0 and frame <= @first
  claim @first == frame and @only_moved_from(old self)

  @first = frame
}

// Whether the two differ in nothing but their first frame.
pub spec fn Take.only_moved_from(self, earlier: Take) -> Bool {
  self == Take { ..earlier, first: @first }
}

pub fn Take.frame_count(self) -> Int {
  claim result == @likenesses().size

  @waiting.size + @forming.size + @holding.size + @releasing.size
}

pub spec fn Take.likenesses(self) -> [Percent] { @waiting + @forming + @holding + @releasing }

// The likenesses of those frames of a phase that are in the clip, and not in the pre-roll.
pub fn Take.saved(self, phase: Phase) -> [Percent] {
  match phase {
    :waiting => from_frame_zero(@waiting, @first)
    :forming => from_frame_zero(@forming, @first + @waiting.size)
    :holding => from_frame_zero(@holding, @first + @waiting.size + @forming.size)
    :releasing => @releasing  // The hold before it always reaches into the clip.
  }
}

fn from_frame_zero(likenesses: [Percent], first: Int) -> [Percent] {
  likenesses[(-first).clamp(0, likenesses.size)..]
}

pub fn Take.saved_count(self) -> Int {
  claim result == max(@first + @frame_count(), 0) - max(@first, 0)

  @saved(:waiting).size + @saved(:forming).size + @saved(:holding).size + @saved(:releasing).size
}

// The frame after its hold, if it uses its whole allowance.
spec fn Take.latest_let_go(self) -> Int {
  (@cue.moment else max(@first + @cue.allowance, 0)) + @cue.hold
}

// The frame after its release, in that case.
pub spec fn Take.latest_end(self) -> Int {
  match @ending {
    :as_asked => @latest_let_go() + @cue.release
    :cut_at(frame) => frame
    :exactly_at(frame) => frame
  }
}

pub fn Take.wait_length(self) -> Int {
  if @cue.moment is some(moment) { moment - @cue.allowance - @first } else { 0 }
}

// A shape that forms before its moment is held that much longer, and so is one that forms before
// the clip starts, or it would hardly be seen. So this and the release's length are only settled
// once the forming is over.
pub fn Take.hold_length(self) -> Int {
  if @cue.moment is none { return @cue.hold + max(-(@first + @forming.size), 0) }
  @cue.hold + @cue.allowance - @forming.size
}

pub fn Take.release_length(self) -> Int {
  let_go = @first + @wait_length() + @forming.size + @hold_length()
  match @ending {
    :as_asked => @cue.release
    :cut_at(frame) => min(@cue.release, frame - let_go)
    :exactly_at(frame) => frame - let_go
  }
}

// Returns the phase of the shape's next frame, or none if it has had them all.
pub fn Take.next_phase(self) -> Phase? {
  claim (result is none)
    == (@holding.size == @hold_length() and @releasing.size == @release_length())

  if @waiting.size < @wait_length() { return :waiting }
  has_passed = @forming.last() is some(likeness) and likeness >= @cue.threshold
  if not has_passed and @forming.size < @cue.allowance { return :forming }
  if @holding.size < @hold_length() { return :holding }
  if @releasing.size < @release_length() { return :releasing }
  none
}

pub fn Take.record(edit self, likeness: Percent) {
  require @next_phase() is not none
  claim @ending == old @ending and @first == old @first
  claim @cue == old @cue and @frame_count() == (old self).frame_count() + 1
  claim @likenesses() == (old self).likenesses() + [likeness]

  match @next_phase() else panic("the shape has had all its frames") {
    :waiting => @waiting.push(likeness)
    :forming => @forming.push(likeness)
    :holding => @holding.push(likeness)
    :releasing => @releasing.push(likeness)
  }
}

// Whether a shape that's over had its whole hold, in a clip of this length. With a moment, its
// forming began one allowance before it, and its hold ended one hold after it. Without one, it was
// held for just that many of the frames from 0 on.
pub spec fn Take.kept_its_times(self, length: Int) -> Bool {
  began = @first + @waiting.size
  held_from = began + @forming.size
  moment = @cue.moment
    else return @waiting.is_empty() and held_from + @holding.size == max(held_from, 0) + @cue.hold

  began == moment - @cue.allowance
    and held_from + @holding.size == moment + @cue.hold
    and @holding.size >= @cue.hold
    and moment + @cue.hold <= length
}

// The best likeness that the smoke reached while it was formed or held.
pub fn Take.best(self) -> Percent {
  claim every likeness in @forming + @holding { likeness <= result }
  claim result == 0 or (@forming + @holding).has(result)

  max(@forming.max() else 0, @holding.max() else 0)
}

pub fn Take.outcome(self) -> Outcome {
  claim (result == :formed) == any likeness in @forming { likeness >= @cue.threshold }
  claim (result == :never_formed)
    == every likeness in @forming + @holding { likeness < @cue.threshold }

  if @forming.any(likeness => likeness >= @cue.threshold) { return :formed }
  if @holding.any(likeness => likeness >= @cue.threshold) { return :formed_late }
  :never_formed
}
