// The season's answer in a sentence.
import ../rules/squeezes { may_be_longer }
import ../rules/tally { tally }
import ../state/farm
import ../words

pub view Headline() {
  live counts = tally(farm.outcome.verdicts, farm.season.whole())

  <div class="headline">
    <h2>
      if farm.ranked.first() is some(longest) {
        is_open = may_be_longer(farm.outcome.verdicts, longest)

        "The fish were crowded for "
        if @counts.undecided > 0 or (is_open and farm.ranked.size == 1) { "at least " }
        <em>{words.hours(@counts.crowded)}</em>
        if farm.ranked.size == 1 {
          ", in one squeeze."
        } else {
          ", and for "
          if is_open { "at least " }
          "{words.duration(longest.hours())} without a break."
        }
      } else if @counts.undecided == 0 {
        "The fish had room in every hour."
      } else if @counts.roomy == 0 {
        "The sensors leave too much unknown to judge any hour."
      } else {
        "No hour is known to be crowded, but {words.hours(@counts.undecided)} can't be judged."
      }
    </h2>
    <p>
      "Salmon avoid warm surface water and oxygen-poor depths. "
      "When the two close in, a big pen becomes a thin, crowded layer."
    </p>
  </div>
}
