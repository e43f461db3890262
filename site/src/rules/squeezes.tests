// A letter for each hour: r is roomy, C is crowded and ? is undecided.
fn hours(letters: Str) -> List<Verdict> {
  letters.bytes.map(letter => match letter {
    'r' => Verdict.roomy
    'C' => Verdict.crowded
    else => Verdict.undecided
  })
}

fn span(from: Size, to: Size) -> Span { Span { from, to } }

test "squeezes are ranked by length, and a tie goes to the earlier" {
  expect ranked(hours("CrCC?CCCrrCC")) == [span(5, 8), span(2, 4), span(10, 12), span(0, 1)]
}

expect ranked(hours("")).is_empty()
expect ranked(hours("r??r")).is_empty()
expect ranked(hours("CCC")) == [span(0, 3)]

test "only a squeeze with a roomy hour on each side is known in full" {
  verdicts = hours("CrCrC?CrC")
  expect ranked(verdicts).map(each => may_be_longer(verdicts, each))
    == [true, false, true, true, true]
}

expect relief(hours("CrrC"), span(1, 3)) == :lifted
expect relief(hours("r?C"), span(0, 3)) == :shortened
expect relief(hours("r?C"), span(1, 3)) == :uncertain
expect relief(hours("rCCr"), span(1, 3)) == :unchanged
