// How a seismograph works, and how the paper is read.
import icons { Icon }
import widgets/dialog
import ../rules/notebook { most_lines }
import ../rules/pen { millimeters, stop }
import ../rules/verdicts { clear_factor, least_background, least_loud, minutes_before }

pub view Help() {
  var is_open = false

  <button class="ghost" aria-label="How it works" on.click={@is_open = true}>
    <Icon name={icons.lightbulb}/><span class="wide-only">"How it works"</span>
  </button>
  if @is_open {
    <dialog.Dialog class="help" aria-label="How a seismograph works" on.close={@is_open = false}>
      <h2 tabindex="-1" autofocus>"How a seismograph works"</h2>
      <Parts/>
      <Reading/>
      <Comparing/>
      <button class="primary" on.click={@is_open = false}>"Got it"</button>
    </dialog.Dialog>
  }
}

view Parts() {
  <p>
    "When the ground moves, a hanging weight is left behind, and the pen draws the difference. "
    "Far earthquakes sway slowly, and trams rattle fast, so the trick is to listen at the right speed."
  </p>
  <ul>
    <li><b>"The weight and spring"</b>" miss whatever is slower than their own bounce."</li>
    <li><b>"Oil"</b>" stops the weight from ringing on afterward."</li>
    <li><b>"Levers"</b>" magnify everything, including the friction of the nib."</li>
    <li><b>"A soft link"</b>" soaks up fast shaking before it gets to the pen."</li>
  </ul>
}

view Reading() {
  <h3>"Reading the paper"</h3>
  <p>
    "The background scribble is the pen's widest swing between events, and counts as at least "
    "{millimeters(least_background)}. An event is caught if its ink reaches {clear_factor} times that. "
    "The pen records nothing beyond its stops, which are {millimeters(stop)} to each side."
  </p>
  <p>
    "A tram or a footstep that's caught is a false alarm. So is a loud one, whatever the background: "
    "its ink reaches both {millimeters(least_loud)} and {clear_factor} times the widest ink in the "
    "{minutes_before} minutes before it."
  </p>
}

view Comparing() {
  <h3>"The notebook, and comparing"</h3>
  <p>
    "Each day that you run to its end gets a line in that place's notebook, at the foot of the page. "
    "It keeps {most_lines} lines, and always the best. You can open a line's report, or fit its parts again. "
    <b>"Clear earlier attempts"</b>" leaves just each day's latest line, and the one marked Best."
  </p>
  <p>
    "Change a part and run the same day again, and the report compares the two runs. "
    "The other run's ink is the dotted band behind yours, and the list says which events went better or worse. "
    "Choose an event there to see it close up."
  </p>
}
