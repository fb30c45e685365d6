// How long a page waits in watching its signal and sending times, and how those waits add up to
// what timekeepers are promised. The claims only check the sums, and scenes test the promises.

// ## A lost signal is noticed within 20 seconds

pub const between_checks = 10s
pub const for_answer = 8s

claim between_checks + for_answer <= 20s

// ## A waiting time is sent within a minute of the signal's return

// Stet gives up on a call that meets silence after this long. It isn't ours to set.
const for_silent_call = 30s

pub const between_looks_for_signal = 2s

// A try can't be stopped before its time is up, so its stamp can't be discarded for this long.
pub const for_try = 20s
pub const for_abandoned_try = for_try + 2s
pub const after_failed_try = 30s
pub const for_unused_turn = 10s

// It came back just as a look for it had met silence, and the tab whose turn it is has gone.
claim for_silent_call + between_looks_for_signal + for_unused_turn < 1m

// It came back just as a try had met silence, and the page never noticed that it was lost.
claim for_try + after_failed_try < 1m

// The tab that was trying has crashed or been frozen.
claim for_abandoned_try + for_unused_turn < 1m

// ## In neither promise

// A tap that's on its tile is kept off the list of unsaved times for this long.
pub const before_listing = 5s
