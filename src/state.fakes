// For other modules' tests, since only this one can build a State.
pub fn empty_state() -> State { State {} }
