// The most that the tuner allows for a guitar and its pickups to do by themselves. The proofs
// of safety and the tests spell these out again, so that a slip here doesn't change them too.

// A neck flexes, so one string's change moves each other string the opposite way, by that change
// divided by this at most.
pub const flex_divisor = 10

// A cent is just under this fraction of a string's tension.
const cent = 0.0012

// A pickup may be wrong by a cent, and a new string may sag by 30 in a second's wait.
pub const reading_error = cent
pub const max_sag = 30.0 * cent

// A new string may also creep by this much in any round.
const max_creep_cents = 3
pub const max_creep = F64(max_creep_cents) * cent

// The same creep, as what a Load is divided by. The proofs about a motor's direction need whole
// numbers, so this rounds a cent up a little farther, to an 825th.
pub const creep_divisor = 825 / max_creep_cents
