import ./plane { point }
import ./shapes { is_at, square, upright_cut }

const marks: List<Point> = [point(10.0, 0.0), point(20.0, 30.0)]

expect degrees_of(tidied(cut_at(250.0, 9.0))).is_near(70.0, 1e-9)
expect tidied(cut_at(250.0, 9.0)).offset == -9.0
expect cut_at(0.0, -140.0).offset == -100.0

test "a chord ends on the circle, and a cut through its ends is the same cut" {
  chord = chord_of(upright_cut(30.0), 50.0)
  expect is_at(chord.from, 30.0, 40.0) and is_at(chord.to, 30.0, -40.0)
  expect Cut.through(chord.from, chord.to) == upright_cut(30.0)
}

test "a cut rests against the marks on either side, but only from nearby" {
  expect rest_against(marks, upright_cut(24.0), 3.0).offset.is_near(22.1, 1e-9)
  expect rest_against(marks, upright_cut(9.0), 3.0).offset.is_near(7.9, 1e-9)
  expect rest_against(marks, upright_cut(15.0), 3.0) == upright_cut(15.0)
  expect rest_against([], upright_cut(15.0), 3.0) == upright_cut(15.0)
}

test "a cut that has come to rest is clear of the marks" (degrees: u16, offset: i8) {
  rested = rest_against(marks, cut_at(F64(degrees), F64(offset)), 500.0)
  expect expected_piece(square(), rested, marks) is not none
}

test "the piece that's expected has no marks, or else is the larger" {
  expect expected_piece(square(), upright_cut(30.0), marks)?.outline.area() == 2000.0
  expect expected_piece(square(), upright_cut(15.0), marks) is none
  expect expected_piece(square(), upright_cut(30.0), [])?.outline.area() == 8000.0
}
