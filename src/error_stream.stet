// Standard error, for lines that mustn't be lost or reworded. The log won't do for those, since it
// quotes some topics, and drops lines when its reader is slow. Nor will `Stderr`, which would keep
// a subscriber whose reader has stalled from being stopped.
import io
import net

// It's opened at the first write.
pub type ErrorStream { conn: net.ConnId? = none }

pub fn ErrorStream.new() -> ErrorStream { ErrorStream {} }

// Waits for a slow reader, and fails as `io.write_stdout` does.
pub fn ErrorStream.write(edit self, line: Str) fails io.Error {
  if @conn is none and Exec.standard_stream(:error) is :ok(opened) { @conn = opened }
  conn = @conn else fail io.error("standard error", :closed)
  match Net.write(conn, line) {
    :sent => {}
    :canceled => fail io.error("standard error", :canceled)
    :closed | :timed_out | :malformed => fail io.error("standard error", :closed)
  }
}
