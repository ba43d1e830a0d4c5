// The most that's read at a time, from standard input, the filter or a file. NOTES.md gives this
// size, since it shows in the reports and in where a kept file stops.
pub const max_piece_bytes = 64 * 1024
