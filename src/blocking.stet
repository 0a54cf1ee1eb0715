// Why a pending operation can't be completed. While it waits, its parcels can be changed in ways
// that leave it blocked for three reasons, each with a check of its own:
//
// - Entries now pass a limit, or disagree on a must-match field: `plan.check_completable`.
// - A corrected id would lose land: `givers.check_again`.
// - A correction would be undone: `outdated.check`.
//
// `blocked` and the reply to an answer take the first two in opposite orders, and clients see both.
import error
import ./givers
import ./outdated
import ./plan
import ./records { Operation }
import ./state { State }

// What the operation shows as `blocked`, or none if some answers could complete it now.
pub fn reason(state: State, operation: Operation) -> error.Error? {
  {
    plan.check_completable(state, operation)
    givers.check_again(state, operation)
    outdated.check(state, operation)
  } catch e {
    return e
  }

  none
}

// What's checked before an answer is read. Completing the operation checks its entries, so those
// are only tried here to keep `owner_corrected` the last of the three reasons.
pub fn check_corrections(state: State, operation: Operation) {
  givers.check_again(state, operation)
  outdated.check(state, operation) catch owner_corrected {
    plan.check_completable(state, operation)
    fail owner_corrected
  }
}
