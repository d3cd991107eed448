// The files of a clip, in the folder that the animator named.
import file_trees
import io

const report_name = "report.txt"
const log_name = "likeness.csv"

fn frame_name(number: Int) -> Text { "frame-{number.zero_pad(5)}.ppm" }

fn is_frame_name(name: Str) -> Bool {
  digits = name.trim_prefix("frame-").trim_suffix(".ppm")
  digits.to_int() is some(number) and number >= 0 and name == frame_name(number)
}

// A save that's interrupted leaves a hidden file, such as .frame-00008.ppm.38af83c838cfdcde.saving~
fn is_unfinished_frame(name: Str) -> Bool {
  file_trees.is_unfinished(name)
    and is_frame_name("{name.trim_prefix(".").cut_text(".ppm.").0}.ppm")
}

fn is_clip_file(name: Str) -> Bool {
  name == report_name or name == log_name or is_frame_name(name) or is_unfinished_frame(name)
}

// Returns true if `path` is one of the files that `clear` would remove.
pub fn would_replace(folder: io.Folder, path: Path) -> Bool {
  wanted = io.stat(path) else return false
  folder.list_names().any(name => {
    is_clip_file(name) and folder.stat(name) is some(found) and found.is_same_file(wanted)
  })
}

// Removes an earlier clip, whose last frames would otherwise be left on the end of a shorter one.
// Its report goes first, so that it's never found beside frames that it doesn't describe.
pub fn clear(folder: io.Folder) {
  folder.remove(report_name)
  for name in folder.list_names() {
    if is_clip_file(name) { folder.remove(name, durable: false) }
  }
}

// Frames are synced all together, by `finish`.
pub fn save_frame(folder: io.Folder, number: Size, picture: [u8]) {
  folder.save(frame_name(number), picture, durable: false)
}

// The report comes last, so a folder that has one has a whole clip.
pub fn finish(folder: io.Folder, report: Str, log: Str) {
  folder.save(log_name, log, durable: false)
  folder.sync_tree()
  folder.save(report_name, report)
}
