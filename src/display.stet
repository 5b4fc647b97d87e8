// Keeps the live table at the bottom of the terminal, with the log scrolling above it. If standard
// output isn't a terminal, it draws nothing.
import io
import ./burn_in { BurnIn }
import ./live_table

pub type Display { is_live: Bool, drawn_lines: Size = 0, drawn_at: Duration = 0s }

const refresh_interval = 250ms

pub fn Display.new() -> Display {
  is_dumb = Env.get("TERM") is some(kind) and kind == "dumb"
  Display { is_live: Terminal.is_terminal(:output) and not is_dumb }
}

// When `refresh` should next be called, if ever.
pub fn Display.next_refresh(self) -> Duration? {
  if @is_live { @drawn_at + refresh_interval } else { none }
}

// Draws the table if it has been erased or is out of date.
pub fn Display.refresh(edit self, burn_in: BurnIn) {
  due = @next_refresh() else return
  if @drawn_lines > 0 and burn_in.schedule.now < due { return }
  (columns, rows) = if Terminal.size(:output) is :ok(width, height) {
    (width, height)
  } else {
    (80, 24)
  }

  // A line that wrapped or scrolled off the top couldn't be erased. The cursor takes a row too.
  @replace_table(live_table.render(burn_in, columns - 1, rows - 1))
  @drawn_at = burn_in.schedule.now
}

// Call this before anything else is printed.
pub fn Display.erase(edit self) {
  if @drawn_lines > 0 { @replace_table([]) }
}

fn Display.replace_table(edit self, lines: [Text]) {
  var frame = if @drawn_lines > 0 { "\r\u{1b}[{@drawn_lines}A\u{1b}[J" } else { "" }
  for line in lines { frame.add("{line}\n") }

  // Lines may still be logged just after Ctrl-C, and the table has to make way for those too.
  as_cleanup(() => io.write_stdout(frame)) catch _ {
    // Losing the terminal is no reason to throw away hours of burn-in.
    self = Display { is_live: false }
    return
  }

  @drawn_lines = lines.size
}
