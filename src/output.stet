// The files of a clip, in the folder that the animator named.
import io

const report_name = "report.txt"
const log_name = "likeness.csv"

fn frame_name(number: Int) -> Text { "frame-{number.zero_pad(5)}.ppm" }

// A frame can be made again, so it isn't worth waiting for the disk.
pub fn save_frame(folder: Path, number: Size, picture: [u8]) {
  io.save("{folder}/{frame_name(number)}", picture, durable: false)
}

// The report comes last, so a folder that has one has a whole clip.
pub fn finish(folder: Path, report: Str, log: Str) {
  io.save("{folder}/{log_name}", log)
  io.save("{folder}/{report_name}", report)
}
