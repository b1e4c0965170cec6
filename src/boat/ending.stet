// The times that a boat is allowed for ending, once a signal has asked it to.

// After this the signal kills it, which may leave a board with something open.
pub const time_in_all = 3s

pub const time_for_last_board = 1.5s
pub const time_to_take_down = 500ms

// A write that's interrupted partway gets this much longer.
pub const time_to_finish_write = 100ms

// They have to fit together. The write that the signal interrupts may run over, and then so may the
// last board and taking it down.
expect time_for_last_board + time_to_take_down + time_to_finish_write * 3 < time_in_all
