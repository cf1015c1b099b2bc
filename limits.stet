// The only ways that a call can panic, short of running out of memory.

// A sequence's counters and levels grow as it's edited, and withdrawals don't bring them back. It
// takes some 2^61 steps of work for one to run out, and the call then stops rather than give a
// wrong answer.
pub fn worn_out() -> never { panic("the sequence has been edited too many times") }

// A loaded text can say that all the ids have been given, so this takes no work to reach. It's
// apart from `worn_out` so that a call that gives no id can claim never to come here.
pub fn out_of_ids() -> never { panic("the sequence has been edited too many times") }
