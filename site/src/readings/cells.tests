import ./reader_helpers { one_hour, shown }

expect read_depth("-4,96") == 50
expect read_depth("5 m") == 50
expect read_depth("100.1") is none
expect read_number("NaN") is none

test "a value on the edge of the possible is a reading, and the next one out is a dead probe" {
  expect shown(one_hour(["-2.5,250"])) == ["10:-250 10:25000"]
  expect shown(one_hour(["-2.51,250.01"])) == ["10:-1 10:-1"]
  expect shown(one_hour(["35,0"])) == ["10:3500 10:-1"]
  expect shown(one_hour(["35.01,-0.01"])) == ["10:-1 10:-1"]
  expect shown(one_hour(["0,0.01", "0,90.01"])) == ["10:0 10:4501"]
}
