// Copies what the converter prints from a pipe to its log. If it were given the log itself, a
// script's `> /dev/stderr` would open that again and empty it.
import io
import net { Net }
import tasks

pub data Printed { pipe: net.Conn, log: read io.File }

const piece_size = 64 * 1024

// Copies while `f` runs, and then copies what's left. It doesn't wait for the pipe to close, since
// an unrelated process may hold it. If the log can't be written, `f` is canceled.
pub fn Printed.copy_during<E>(self, f: fn() fails E) {
  _ = tasks.all(
    () => {
      f()
      tasks.cancel_siblings()
    },
    () => {
      while @copy_piece() {}
    },
  )

  while not net.read_would_block(@pipe) and @copy_piece() {}
}

// Returns false at the end of the output, or once the task is canceled.
fn Printed.copy_piece(self) -> Bool {
  var piece = List<u8>()
  if Net.read(@pipe, edit piece, piece_size) is not :ok(_) { return false }
  @log.add(piece)
  true
}
