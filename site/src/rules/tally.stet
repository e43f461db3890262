// Counting the hours of a selection.
import ./room { Verdict }

// The hours from `from` up to but not including `to`, counted from the start of the season.
pub data Span { from: Size, to: Size } where from < to

pub fn Span.hours(self) -> Size { @to - @from }

pub fn Span.has(self, hour: Int) -> Bool { @from <= hour < @to }

// The span that takes in both of these hours, whichever comes first.
pub fn Span.through(a: Size, b: Size) -> Span {
  claim every hour: Int { result.has(hour) == (a <= hour <= b or b <= hour <= a) }

  Span { from: min(a, b), to: max(a, b) + 1 }
}

pub data Tally { roomy: Size = 0, crowded: Size = 0, undecided: Size = 0 }

pub fn Tally.of(self, verdict: Verdict) -> Size {
  match verdict {
    :roomy => @roomy
    :crowded => @crowded
    :undecided => @undecided
  }
}

pub fn tally(verdicts: [Verdict], span: Span) -> Tally {
  require span.to <= verdicts.size

  // Each hour is counted exactly once, and under its own verdict.
  claim result.roomy + result.crowded + result.undecided == span.hours()
  claim every kind: Verdict {
    result.of(kind) == verdicts[span.from..span.to].count(verdict => verdict == kind)
  }

  var counts = Tally {}
  for verdict in verdicts[span.from..span.to] {
    match verdict {
      :roomy => counts.roomy += 1
      :crowded => counts.crowded += 1
      :undecided => counts.undecided += 1
    }
  }

  counts
}

test "a selection includes both of the hours at its ends" {
  verdicts: List<Verdict> = [:roomy, :crowded, :crowded, :undecided, :roomy, :crowded]
  expect tally(verdicts, Span.through(4, 1)) == Tally { roomy: 1, crowded: 2, undecided: 1 }
  expect tally(verdicts, Span.through(5, 5)) == Tally { crowded: 1 }
}
