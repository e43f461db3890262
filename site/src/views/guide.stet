// A dialog on what a file should hold, and how the page judges it.
import browser
import widgets/dialog
import ../downloads
import ../readings/sample

pub const example = """
  time,depth,temperature,oxygen
  2026-07-14 13:00,1,18.4,103
  2026-07-14 13:00,5,15.9,97
  2026-07-14 13:00,10,,
  2026-07-14 13:00,20,10.2,68
  """

pub view Guide(on.close) {
  <dialog.Dialog class="guide" aria-label="How it works" on.close={on.close()}>
    <h2 tabindex="-1" autofocus>"Your readings"</h2>
    <p>
      "Load or drop a CSV file. It stays in this browser. "
      "Depth is in metres, temperature in °C and oxygen in percent saturation."
    </p>
    <pre>{example}</pre>
    <ul>
      <li>"A column for each probe works too, named like “temp 5 m” and “oxygen 5 m”."</li>
      <li>"So do Norwegian names, semicolons, decimal commas and 14.07.2026 13:00."</li>
      <li>"Times are Norwegian unless they say otherwise. Readings in one hour are averaged."</li>
      <li>"A blank, or an impossible value such as -999, means that the probe was dead."</li>
      <li>
        "A probe whose hourly value is exactly the same 48 or more times in a row is stuck, and "
        "counts as dead from the first of them. Blank hours don't count or break the run. "
        "A coarse probe in still water can be taken for stuck."
      </li>
    </ul>
    <h2>"How an hour is judged"</h2>
    <ul>
      <li>
        "Every 10 cm of water is read off a straight line between the probes above and below it. "
        "It's comfortable only if it meets both limits."
      </li>
      <li>
        "The water between a dead probe's neighbours is unknown, and so is any that is over a "
        "metre beyond the ends of the string. Hatching over a colour means that the other kind of "
        "probe rules it out anyway."
      </li>
      <li>
        "Where two probes of a kind are over 10 m apart, the water that is over 5 m from both is "
        "unknown too. A thin layer between closer probes can still be missed."
      </li>
      <li>
        "Crowding is the weight of all the fish over the comfortable water inside the net. "
        "If unknown water could put that on either side of your limit, the hour is undecided."
      </li>
    </ul>
    <footer class="row">
      <button on.click={download_sample()}>"Download the sample"</button>
      <button class="primary end" on.click={on.close()}>"Close"</button>
    </footer>
  </dialog.Dialog>
}

fn download_sample() {
  Files.download(File([downloads.readings_csv(sample.summer())], "sample-readings.csv"))
}
