// The types that several generated tests draw their inputs from.

// A chamber, a boat or a size, which a test takes modulo the number that it has.
pub type Pick = Int where 0 <= it <= 11

// One for each chamber of a staircase.
pub type Lengths = List<Pick> where 1 <= it.size <= 4

// How long a rig runs between two steps.
pub type Ticks = Int where 0 <= it <= 60

// Which messages are being held up on a line.
pub type Stall = nothing | commands | reports

// `Rig.suffer` carries these out.
pub type Fault = cut(Pick) | abandon(Pick) | stall(Pick, Stall) | halt

// A fault, or one of a test's own acts. Half of the steps are faults, which would be rare if they
// were just one case among the acts.
pub type Step<Act> = fault(Fault) | act(Act)
