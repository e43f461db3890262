// A dialog on what a file should hold, and how the page judges it.
import browser
import widgets/dialog
import ../downloads
import ../readings/sample

pub const example = """
  time,depth,temperature,oxygen
  2026-07-14 13:00,1,18.4,103
  2026-07-14 13:00,5,15.9,97
  2026-07-14 13:00,10,,
  2026-07-14 13:00,20,10.2,68
  """

pub view Guide(on.close) {
  <dialog.Dialog class="guide" aria-label="How it works" on.close={on.close()}>
    <h2 tabindex="-1" autofocus>"Your readings"</h2>
    <p>
      "Load or drop a CSV file. It stays in this browser. "
      "Depth is in metres, temperature in °C and oxygen in percent saturation."
    </p>
    <pre>{example}</pre>
    <ul>
      <li>"A column for each probe works too, named like “temp 5 m” and “oxygen 5 m”."</li>
      <li>"So do Norwegian names, semicolons, decimal commas and 14.07.2026 13:00."</li>
      <li>"A column that names gas, nitrogen, a battery, an alarm or a limit is never a probe."</li>
      <li>"Times are Norwegian unless they say otherwise. Readings in one hour are averaged."</li>
      <li>"A blank, or an impossible value such as -999, means that the probe was dead."</li>
      <li>
        "A probe whose hourly value is exactly the same 48 or more times in a row is stuck, and "
        "counts as dead from the first of them. Blank hours don't count or break the run. "
        "A coarse probe in still water can be taken for stuck."
      </li>
    </ul>
    <h2>"How an hour is judged"</h2>
    <ul>
      <li>
        "Every 10 cm of water is read off a straight line between the probes above and below it. "
        "It's comfortable only if it meets both limits."
      </li>
      <li>
        "The water between a dead probe's neighbours is unknown, and so is any that is over a "
        "metre beyond the ends of the string. Hatching over a colour means that the other kind of "
        "probe rules it out anyway."
      </li>
      <li>
        "Where two probes of a kind are over 10 m apart, the water that is over 5 m from both is "
        "unknown too. A thin layer between closer probes can still be missed."
      </li>
      <li>
        "Crowding is the weight of all the fish over the comfortable water inside the net. "
        "If unknown water could put that on either side of your limit, the hour is undecided."
      </li>
    </ul>
    <h2>"Less oxygen in cold water"</h2>
    <ul>
      <li>
        "Salmon need less oxygen in the cold. With “Less will do in cold water” ticked, water at or "
        "below “Cold up to” needs only the lower of “Least when cold” and Least oxygen. Warmer water "
        "needs Least oxygen, and Warmest applies as before."
      </li>
      <li>
        "Every 10 cm goes by its own temperature, and so does each oxygen reading beside the pen. "
        "Where the temperature is unknown, only oxygen below both limits counts as low. Between them, "
        "the water is in doubt."
      </li>
      <li>"The starting values, 12.0 °C and 55%, are examples and not advice."</li>
    </ul>
    <h2>"The stock"</h2>
    <ul>
      <li>
        "Number and Mean weight hold all season, unless you add stock records. You can type up to 400, "
        "or paste lines such as 14.07.2026;180 000;4,5 from a spreadsheet, which replace the list."
      </li>
      <li>
        "A record starts at 00:00 Norwegian time, and its number holds until the next. So deaths show "
        "only at the next record. The weight follows a straight line between records. A record of "
        "0 fish can have a weight of 0 or none, and the weight before it then holds up to its date."
      </li>
      <li>
        "Before the first record's date and after the last's, the nearest holds. An hour with no fish "
        "is roomy, whatever the sensors say."
      </li>
      <li>
        "A squeeze's worst hour has the most kg/m³. Its cause is “Too many fish” if, in any of its "
        "hours, they'd be crowded in the whole net."
      </li>
    </ul>
    <h2>"The harvest"</h2>
    <ul>
      <li>
        "It's the fewest fish that, taken off each hour's number, make all of a squeeze's hours roomy. "
        "That is on top of any harvest in your records. Its tonnes are at the weight in the squeeze's "
        "first hour."
      </li>
      <li>
        "Unknown water earns no credit, and “or fewer” means that it could make a smaller harvest "
        "enough. Undecided hours beside the squeeze may still be crowded."
      </li>
      <li>"A harvest is taken to change neither the water nor the mean weight."</li>
    </ul>
    <footer class="row">
      <button on.click={download_sample()}>"Download the sample"</button>
      <button class="primary end" on.click={on.close()}>"Close"</button>
    </footer>
  </dialog.Dialog>
}

fn download_sample() {
  Files.download(File([downloads.readings_csv(sample.summer())], "sample-readings.csv"))
}
