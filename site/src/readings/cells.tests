expect read_depth("-4,96") == 50
expect read_depth("5 m") == 50
expect read_depth("100.1") is none
expect read_number("NaN") is none
