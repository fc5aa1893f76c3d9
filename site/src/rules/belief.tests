import ../testing/samples { right_lines, ring, slope_reports, swerve }

// B2 is between the 1004 and 1008 lines. It reads this much, where it should read about 1006 hPa.
fn reading(tenths: Int) -> Survey { Survey(slope_reports(), 4, tenths - 10060) }

fn round_b2(level: Level, radius: Int) -> Isobar { ring(level, 1500, 1400, radius) }

const bulls_eye = right_lines + [round_b2(1008, 200), round_b2(1012, 100)]

test "the level that's furthest from the truth is named" {
  expect believed_level(reading(10150), 10050, bulls_eye) == 1012
  expect believed_level(reading(10150), 10050, right_lines + [round_b2(1008, 200)]) == 1008
  expect believed_level(reading(10150), 10050, right_lines) is none
}

test "it's the same for a reading that's too low" {
  lines = right_lines + [round_b2(1004, 200), round_b2(1000, 100)]
  expect believed_level(reading(9970), 10070, lines) == 1000
  expect believed_level(reading(9970), 10070, lines[..4]) == 1004
  expect believed_level(reading(9970), 10060, lines[..4]) is none
}

test "a line that swerves round the station believes it too, if it's over 2 hPa from the truth" {
  lines = [right_lines[0], swerve(1008, 2000, 1300), right_lines[2]]
  expect believed_level(reading(10150), 10059, lines) == 1008
  expect believed_level(reading(10150), 10060, lines) is none
}

test "a level at the reading or beyond it isn't named" {
  expect believed_level(reading(each(10119, 10120)), 10050, bulls_eye) == 1008
  expect believed_level(reading(10121), 10050, bulls_eye) == 1012
}

test "rings that go the other way, or that undo each other, don't believe it" {
  expect believed_level(reading(9970), 10070, bulls_eye) is none
  lines = right_lines + [round_b2(1008, 200), round_b2(1008, 100)]
  expect accepts(reading(10150).sound.reports, lines)
  expect believed_level(reading(10150), 10050, lines) is none
}

test "a drawing that isn't accepted gets no remark" {
  expect believed_level(reading(10150), 10050, bulls_eye[1..]) is none
}
