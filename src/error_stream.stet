// Standard error, for lines that mustn't be lost or reworded. The log won't do for those, since it
// quotes some topics, and drops lines when its reader is slow.
import io
import net

// No signal interrupts `Stderr.write`, so a stalled reader would keep the subscriber from stopping.
// That's used only where the stream can't be opened as a connection.
pub type ErrorStream { conn: net.ConnId? = none }

pub fn ErrorStream.new() -> ErrorStream { ErrorStream {} }

// Waits for a slow reader, and fails as `io.write_stdout` does.
pub fn ErrorStream.write(edit self, line: Str) fails io.Error {
  if @conn is none and Exec.standard_stream(:error) is :ok(opened) { @conn = opened }
  conn = @conn else {
    if Stderr.write(line) is not :done { fail io.error("standard error", :closed) }
    return
  }

  match Net.write(conn, line) {
    :sent => {}
    :canceled => fail io.error("standard error", :canceled)
    :closed | :timed_out | :malformed => fail io.error("standard error", :closed)
  }
}
