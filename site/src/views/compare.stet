// Choosing another run to lay this one over, and how the two differ.
import ../rules/comparison { Comparison, differences }
import ../rules/run { Run }

pub view Compare(own: Run, other_runs: List<Run>, comparison: Comparison?, on.choose: Run?) {
  // An option is known by its words, since no two of the other runs have the same parts.
  live shown = comparison?.other.run.instrument.describe() else "Nothing"

  fn choose(option: Str) {
    on.choose(other_runs.first_where(other => other.instrument.describe() == option))
  }

  <section class="compare" aria-label="Comparison">
    if other_runs.is_empty() {
      <p>"Nothing to compare with yet. Change a part, and run this day again."</p>
    } else {
      <div class="chooser">
        <label for="compare-with">"Compare with"</label>
        <select id="compare-with" value={@shown} on.change={choose(value)}>
          <option>"Nothing"</option>
          for index, other in other_runs key index {
            <option>{other.instrument.describe()}</option>
          }
        </select>
      </div>
      <div aria-live="polite">
        if comparison is some(compared) {
          <ul class="differences">
            for words in differences(compared.other.run.instrument, own.instrument) {
              <li>{words}</li>
            }
          </ul>
          <p class="shifts">{compared.describe()}</p>
        }
      </div>
    }
  </section>
}
