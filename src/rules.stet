// The rules of NOTES.md, as claims on the answers that the user is shown. runs.stet defines what it
// means for a run to explain the logs.
import ./history { History }
import ./logs { Logs }
import ./pools { Delivery }
import ./pairing
import ./runs { can_be_explained, must_precede }

// Logs are refused if nothing explains them, even with repeated deliveries, and only then.
pub proof fn refuses_just_contradictions(logs: Logs, assumed: Delivery) {
  require logs.trace().is_well_formed()
  claim if History.of(logs, assumed) fails _ { not can_be_explained(logs.trace(), :repeatable) }
  claim if History.of(logs, assumed) returns history {
    can_be_explained(logs.trace(), history.causes.pairing.delivery)
  }

  if History.of(logs, assumed) returns history {
    pairing.has_explanation(history.causes.pairing, logs.trace())
  }
}
