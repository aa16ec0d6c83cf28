test "a frame is found once all of it has arrived, whatever follows it" {
  body = "x".repeat(each(0, 1, 4096))
  bytes = frame(body)
  expect frame_size(body) == bytes.size
  for size in 0..bytes.size { expect first_frame(bytes[..size]) is :unfinished }
  expect first_frame(concat([bytes, each("", "more")])) is :whole(found) and found == body.bytes
}

test "a frame is too long as soon as its header says so" {
  expect first_frame(frame("x".repeat(4097))[..each(2, 4099)]) is :too_long
}
