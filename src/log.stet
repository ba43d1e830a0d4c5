import io

// The filter shares our standard error, so each of our lines says whose it is.
pub fn say(message: Str) { io.print_error("repipe: {message}") }
