// Has each sender's requests take turns, so that a burst of them waits behind itself, and not in
// front of other senders'.
import error
import server/http
import server/slots

// For the routes that take turns. With a time limit of its own, a request that's waiting holds none
// of the places that the server has for short ones, which a burst would fill. It leaves time for
// hundreds of the largest changes in a row.
pub const options = http.Options { time_limit: 2m }

// Writing a row takes about as long as reading this many.
const reads_per_write = 25

// The most work that a sender's changes may have under way, in rows read, which take about 15 ms.
// Small changes go together, and so share a sync of the disk. One that's larger goes alone.
const max_rows_at_once = 10_000

// The server has up to four cores, so more reads at once would be no faster.
const max_reads_at_once = 4

// Runs a change that reads and writes up to about this many rows.
pub fn change<R: Owned, E>(sender: Str, reads: Size, writes: Size, run: fn() -> R fails E) -> R {
  take_turn("changes/{sender}", reads + writes * reads_per_write, max_rows_at_once, run)
}

// Runs a read that may be long.
pub fn read<R: Owned, E>(sender: Str, run: fn() -> R fails E) -> R {
  take_turn("reads/{sender}", 1, max_reads_at_once, run)
}

fn take_turn<R, E>(line: Str, work: Size, max_work: Size, run: fn() -> R fails E) -> R {
  slots.run_when_free_by_size(line, work, max_work, forever, run)
    else fail error.unavailable("Too many of this sender's requests are waiting.")
}
