// The fairs that many tests start from. Those that drive the page also use ../helpers.tests.
import ./chores
import ./fair { Fair }
import ./numbering
import ./pass { Pass }

// These are ids in the sample, where roles and people share one sequence.
pub const judge = 0
pub const marisol = 1
pub const walt = 2
pub const vendor = 9

// The first role or person that's added to the sample gets this id.
pub const first_new_id = 15

fn waiting_passes(fair: Fair) -> List<Pass> {
  fair.passes().filter(due => chores.needs_printing(fair, due))
}

// The fair once its waiting passes have been printed.
pub fn printed(take fair: Fair) -> Fair {
  due = waiting_passes(fair)
  numbering.issue(edit fair, due)
  fair
}

// The same, as it would have been recorded before passes had numbers.
pub fn printed_unnumbered(take fair: Fair) -> Fair {
  fair.note_batch(waiting_passes(fair))
  fair
}
