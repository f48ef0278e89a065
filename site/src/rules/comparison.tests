import ../samples { build_a, build_b, build_c, build_d, build_e, entry_of, firm_iron, soft_iron }
import ./events { Kind }
import ./pen { Swing }
import ./places { Place }
import ./verdicts { Verdict }

fn summary(place: Place, own: Instrument, other: Instrument) -> Text {
  comparison = Comparison(Recording(Run { place, day: 1, instrument: own }), other)
  "{differences(other, own).join("; ")}. {comparison.describe()}"
}

test summary {
  :attic, build_c, build_b     => "Link: Steel rod → Cord. Events: 7 better, 1 worse."
  :attic, build_e, build_d     => "Damper: No oil → Olive oil. Events: 1 better, 0 worse."
  :fault, firm_iron, soft_iron => "Spring: Soft → Firm. Events: 1 better, 0 worse."
  :fault, soft_iron, firm_iron => "Spring: Firm → Soft. Events: 0 better, 1 worse."
}

test "all five parts can differ, and other levers of equal leverage don't" {
  expect summary(:attic, build_e, build_a)
    == "Weight: Plumb bob → Cannonball; Spring: Stiff → Soft; Damper: No oil → Olive oil; Levers: ×20 → ×48; Link: Steel rod → Cord. Events: 5 better, 0 worse."
  expect differences(build_d, Instrument { ..build_e, levers: [4, 4, 3] })
    == ["Damper: No oil → Olive oil"]
}

fn shift(kind: Kind, own: (Verdict, Swing), other: (Verdict, Swing)) -> Shift {
  pair_of(entry_of(kind, own.0, own.1), entry_of(kind, other.0, other.1)).shift
}

test shift {
  :local, (:caught, 249), (:caught, 250)     => :better
  :local, (:caught, 250), (:missed, 20)      => :better
  :local, (:missed, 20), (:caught, 250)      => :worse
  :local, (:caught, 200), (:caught, 30)      => :neither
  :local, (:missed, 20), (:missed, 250)      => :neither
  :tram, (:ignored, 250), (:caught, 30)      => :better
  :tram, (:ignored, 4), (:ignored, 250)      => :neither
  :footsteps, (:caught, 30), (:caught, 250)  => :neither
  :footsteps, (:caught, 30), (:ignored, 250) => :worse
}
