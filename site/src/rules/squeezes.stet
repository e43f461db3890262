// Finding the squeezes, ranking them, and saying what a deeper net would have done to each.
import ./room { Verdict }
import ./tally { Span, Tally, tally }

// A squeeze is an unbroken run of crowded hours. An undecided hour ends it, as a roomy one does.
spec fn is_squeeze(verdicts: [Verdict], span: Span) -> Bool {
  span.to <= verdicts.size
    and (every hour in span.from..span.to { verdicts[hour] == :crowded })
    and (span.from == 0 or verdicts[span.from - 1] != :crowded)
    and (span.to == verdicts.size or verdicts[span.to] != :crowded)
}

fn in_time_order(verdicts: [Verdict]) -> List<Span> {
  claim every span in result { is_squeeze(verdicts, span) }
  claim every hour in 0..verdicts.size {
    result.count(span => span.has(hour)) == if verdicts[hour] == :crowded { 1 } else { 0 }
  }

  var found = List<Span>(), from: Size = 0
  for hour, verdict in verdicts {
    // Everything before `from` is dealt with, and a run that has begun there is still going.
    invariant from <= hour and (every each in from..hour { verdicts[each] == :crowded })
    invariant from == hour or verdicts.get(hour) == :crowded
    invariant every each in 0..verdicts.size {
      found.count(span => span.has(each))
        == if each < from and verdicts[each] == :crowded { 1 } else { 0 }
    }

    if verdict != :crowded {
      from = hour + 1
    } else if verdicts.get(hour + 1) != :crowded {
      found.push(Span { from, to: hour + 1 })
      from = hour + 1
    }
  }

  found
}

// The longest comes first, and of two that are equally long, the earlier.
pub fn ranked(verdicts: [Verdict]) -> List<Span> {
  claim every span in result { is_squeeze(verdicts, span) }
  claim every i in 1..result.size {
    (above, below) = (result[i - 1], result[i])
    above.hours() > below.hours() or (above.hours() == below.hours() and above.from <= below.from)
  }

  // No crowded hour is left out or listed twice, and no other hour is in a squeeze.
  claim every hour in 0..verdicts.size {
    result.count(span => span.has(hour)) == if verdicts[hour] == :crowded { 1 } else { 0 }
  }

  in_time_order(verdicts).sorted_by(span => (-span.hours(), span.from))
}

// A squeeze may have been longer if it touches an undecided hour, or an end of the readings.
pub fn may_be_longer(verdicts: [Verdict], span: Span) -> Bool {
  claim if is_squeeze(verdicts, span) {
    result
      == (span.from == 0
        or span.to == verdicts.size
        or verdicts[span.from - 1] == :undecided
        or verdicts[span.to] == :undecided)
  }

  verdicts.get(span.from - 1) != :roomy or verdicts.get(span.to) != :roomy
}

pub table Relief | label: Str {
  lifted         | "Gone"
  shortened      | "Shorter"
  uncertain      | "Uncertain"
  unchanged      | "No shorter"
}

// What became of a squeeze, given the verdicts under a deeper net.
pub fn relief(deeper: [Verdict], span: Span) -> Relief {
  require span.to <= deeper.size
  spec hours = deeper[span.from..span.to]

  // Unknown water earns a deeper net no credit. Only an hour that is known to be roomy does.
  claim (result == :lifted) == hours.all(verdict => verdict == :roomy)
  claim (result is :lifted | :shortened) == hours.has(:roomy)
  claim (result == :unchanged) == hours.all(verdict => verdict == :crowded)

  after = tally(deeper, span)
  if after.roomy == span.hours() { return :lifted }
  if after.roomy > 0 { return :shortened }
  if after.undecided > 0 { :uncertain } else { :unchanged }
}
