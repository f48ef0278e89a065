// What came of an event, in words and in color.
import ../rules/verdicts { Outcome }

pub view OutcomeBadge(outcome: Outcome) {
  <span
    class="badge"
    class.success={outcome == :quake_caught}
    class.warning={outcome == :false_alarm}
    class.danger={outcome == :missed}
  >
    {outcome.label}
  </span>
}
