// smoke STORY FOLDER
import cli
import io
import system
import ./film
import ./output
import ./report
import ./story

// Steers rising smoke into a story's shapes, and writes PPM frames with a timing report.
data Options {
  story: cli.File,   // a JSON file with the smoke's source and the shapes
  folder: cli.File,  // where the frames and the report go
}

Options is cli.Cli { story as "STORY", folder as "FOLDER" }

type Refusal = folder_in_use | story_in_the_way

// Nothing else changes a file.
claim never uses files except [
  files.read,
  io.Folder.open_or_create,
  io.Folder.lock,
  output.clear,
  output.save_frame,
  output.finish,
]

// Files are only changed through the open folder, since its name may come to mean another.
claim never uses files except [
  files.read,
  io.Folder.open_or_create,
  io.Folder.lock,
  io.Folder.remove,
  io.Folder.save,
  io.Folder.sync_tree,
]

// One clip is shot, of the story that was read, and every frame that's saved belongs to it.
claim before film.shoot(tale, _) {
  not film.shoot called and last story.parse returned parsed and identical(parsed, tale)
}

claim never uses output.save_frame except [film.shoot]

// A folder is cleared before it gets any frames, and not afterward.
claim before output.clear(_) { not film.shoot called }
claim before output.save_frame(folder, _, _) { output.clear(folder) returned _ }

// The report and the log are saved only once the clip is whole, and are that clip's.
claim before output.finish(folder, timing, log) {
  last film.shoot(tale, shot_in) returned clip
    and shot_in == folder
    and timing == report.timing(clip, tale.fps)
    and log == report.likeness_log(clip)
}

// Returns the report.
fn make_clip(tale: story.Story, story_file: Path, folder: io.Folder) -> Text {
  claim if succeeds { output.finish(folder, result, _) returned _ }

  _lock = folder.lock(0s) catch io.Error { reason: :busy, .. } { fail Refusal.folder_in_use }

  if output.would_replace(folder, story_file) { fail Refusal.story_in_the_way }
  output.clear(folder)

  clip = film.shoot(tale, folder)
  timing = report.timing(clip, tale.fps)
  output.finish(folder, timing, report.likeness_log(clip))
  timing
}

fn main() -> u8 {
  claim if (io.Folder.open_or_create called or make_clip called) and result == 0 {
    any make_clip returned timing { io.printed() == timing.bytes }
  }

  options = cli.read<Options>("smoke") catch e { return cli.report(e) }
  text = io.read(options.story.path()) catch e { return io.report(2, "smoke: {e}") }
  tale = story.parse(text) catch e {
    return io.report(2, "smoke: {system.unquoted_line(e.message)}")
  }

  folder = io.Folder.open_or_create(options.folder.path()) catch e {
    return io.report(1, "smoke: {e}")
  }

  timing = make_clip(tale, options.story.path(), folder) catch e {
    return match e {
      Refusal(:folder_in_use) => io.report(1, "smoke: another run is using that folder")
      Refusal(:story_in_the_way) => io.report(2, "smoke: the clip would replace the story file")
      io.Error(problem) => io.report(1, "smoke: {problem}")
    }
  }

  io.write_stdout(timing) catch e { return io.report(1, "smoke: {e}") }
  0
}
