// Shared by the tests that teach a Learner directly.
import ./learner { Outcome, Trials }

// The outcome for frames that all have 1,500 bytes.
pub fn full_frames(sent: Trials, arrived: Size) -> Outcome {
  Outcome { sent, arrived, sent_bytes: sent * 1540, arrived_bytes: arrived * 1540 }
}
