// smoke STORY FOLDER
import cli
import io
import system
import ./film
import ./output
import ./report
import ./story

// Steers rising smoke into a story's shapes, and writes PPM frames with a timing report.
data Options {
  story: cli.File,   // a JSON file with the smoke's source and the shapes
  folder: cli.File,  // where the frames and the report go
}

Options is cli.Cli { story as "STORY", folder as "FOLDER" }

type Refusal = folder_in_use | story_in_the_way

// Returns the report.
fn make_clip(tale: story.Story, story_file: Path, folder: Path) -> Text {
  io.make_folders(folder)
  _lock = io.lock("{folder}/", 0s) catch io.Error { reason: :busy, .. } {
    fail Refusal.folder_in_use
  }

  if output.would_replace(folder, story_file) { fail Refusal.story_in_the_way }
  output.clear(folder)

  clip = film.shoot(tale, folder)
  timing = report.timing(clip, tale.fps)
  output.finish(folder, timing, report.likeness_log(clip))
  timing
}

fn main() -> u8 {
  options = cli.read<Options>("smoke") catch e { return cli.report(e) }
  text = io.read(options.story.path()) catch e { return io.report(2, "smoke: {e}") }
  tale = story.parse(text) catch e {
    return io.report(2, "smoke: {system.unquoted_line(e.message)}")
  }

  timing = make_clip(tale, options.story.path(), options.folder.path()) catch e {
    return match e {
      Refusal(:folder_in_use) => io.report(1, "smoke: another run is using that folder")
      Refusal(:story_in_the_way) => io.report(2, "smoke: the clip would replace the story file")
      io.Error(problem) => io.report(1, "smoke: {problem}")
    }
  }

  io.write_stdout(timing) catch e { return io.report(1, "smoke: {e}") }
  0
}
