test "a frame's name has its number, however long the clip is" (number: Size) {
  name = frame_name(number)
  expect is_clip_file(name)
  expect name["frame-".size..name.size - ".ppm".size].to_int() == number
}

test frame_name {
  0       => "frame-00000.ppm"
  99_999  => "frame-99999.ppm"
  100_000 => "frame-100000.ppm"
}

test "a name that no clip has is left alone" {
  expect not is_clip_file(
    each("frame-000007.ppm", "frame--0007.ppm", "frame-+0007.ppm", "frame-.ppm", "report.txt.bak")
  )
}

test "a hidden file is left alone unless it's an unfinished frame" {
  expect not is_clip_file(
    each(".frame-00007.ppm", ".frame-00007.ppm.swp", ".notes.txt.38af83c838cfdcde.saving~")
  )
}
