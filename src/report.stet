// Writes the timing report. Its times and counts leave out the pre-roll.
import unicode
import ./shot { Phase }
import ./takes { Outcome, Take }
import ./timeline { Timeline }
import ./units { FrameRate }

// A phase has the same name in the table and in the log.
table label(phase: Phase) -> Str {
  :waiting   => "wait"
  :forming   => "forming"
  :holding   => "hold"
  :releasing => "release"
}

table describe(outcome: Outcome) -> Str {
  :formed       => "formed"
  :formed_late  => "formed late"
  :never_formed => "never formed"
}

// The names of the shapes that passed their threshold neither before nor during their hold.
pub fn never_formed(takes: [Take]) -> List<Text> {
  claim every each in takes {
    if not ever_passed(each) { result.has(each.cue.name) }
  }

  claim every name in result {
    any each in takes { each.cue.name == name and not ever_passed(each) }
  }

  // Two shapes may have the same name, and then it's listed once for each that never formed.
  claim result == takes.filter(each => not ever_passed(each)).map(each => each.cue.name)

  takes.filter(each => each.outcome() == :never_formed).map(each => each.cue.name)
}

spec fn ever_passed(each: Take) -> Bool {
  any likeness in each.forming + each.holding { likeness >= each.cue.threshold }
}

fn seconds(frames: Int, fps: FrameRate) -> Text { "{(F64(frames) / F64(fps)).to_fixed(2)} s" }

fn shape_table(takes: [Take], fps: FrameRate) -> Text {
  // Only a story that has a moment gets a column for the wait.
  has_moment = takes.any(each => each.cue.moment is not none)
  phases = Phase.all.filter(phase => has_moment or phase != :waiting)

  var headings: List<Text> = ["shape", "starts", "first"]
  for phase in phases { headings.push(label(phase)) }
  headings.append(["frames", "best", "needed", "outcome"])

  var rows: List<List<Text>> = [headings], first = 0
  for each in takes {
    var row: List<Text> = [each.cue.name, seconds(first, fps), "{first}"]
    for phase in phases { row.push("{each.saved(phase).size}") }
    row.append([
      "{each.saved_count()}",
      "{each.best()}%",
      "{each.cue.threshold}%",
      describe(each.outcome()),
    ])

    rows.push(row)
    first += each.saved_count()
  }

  // The columns between the name and the outcome are numbers.
  alignments = [unicode.Align.left] + List.filled(rows[0].size - 2, unicode.Align.right)
  unicode.format_table(rows, alignments)
}

// The report's last lines, for these shapes that never formed.
spec fn verdict(missed: [Text]) -> [u8] {
  if missed.is_empty() { return "Every shape formed.\n".bytes }
  missed.flat_map(name => "Never formed: {name}\n".bytes)
}

pub fn timing(clip: Timeline, fps: FrameRate) -> Text {
  claim result.bytes.ends_with("\n".bytes + verdict(never_formed(clip.takes)))

  noun = if clip.length() == 1 { "frame" } else { "frames" }
  var text = "{clip.length()} {noun} at {fps} fps, {seconds(clip.length(), fps)}\n\n"
  text.add("{shape_table(clip.takes, fps)}\n")
  missed = never_formed(clip.takes)
  if missed.is_empty() { text.add("Every shape formed.\n") }
  spec head = text
  for i, name in missed {
    // Without this, the proof takes a long search.
    invariant text.bytes
      == head.bytes + missed[..i].flat_map(each => "Never formed: {each}\n".bytes)

    text.add("Never formed: {name}\n")
  }

  text
}

// A line of CSV for each frame, for choosing thresholds and allowances. Shapes count from 1.
pub fn likeness_log(clip: Timeline) -> Text {
  var text = "frame,shape,phase,likeness\n", frame = 0
  for index, each in clip.takes {
    for phase in Phase.all {
      for likeness in each.saved(phase) {
        text.add("{frame},{index + 1},{label(phase)},{likeness}\n")
        frame += 1
      }
    }
  }

  text
}
