// Choosing another run to lay this one over, and how the two differ.
import ../rules/comparison { Comparison, differences }
import ../rules/notebook { Line }
import ../rules/parts { Instrument }

const nothing = -1

// `rival` is the index of the line that's chosen, and `on.choose` gives the new one.
pub view Compare(
  instrument: Instrument,
  rivals: List<Line>,
  rival: Int?,
  comparison: Comparison?,
  on.choose: Line?,
) {
  <section class="compare" aria-label="Comparison">
    if rivals.is_empty() {
      <p>"Nothing to compare with yet. Change a part, and run this day again."</p>
    } else {
      <div class="chooser">
        <label for="rival">"Compare with"</label>
        <select id="rival" value={rival else nothing} on.change={on.choose(rivals.get(value))}>
          <option value={nothing}>"Nothing"</option>
          for index, line in rivals key index {
            <option value={index}>{line.run.instrument.describe()}</option>
          }
        </select>
      </div>
      <div aria-live="polite">
        if comparison is some(compared) {
          <ul class="differences">
            for words in differences(compared.other.run.instrument, instrument) { <li>{words}</li> }
          </ul>
          <p class="shifts">{compared.describe()}</p>
        }
      </div>
    }
  </section>
}
