// Standard output, where a write may fail or stop partway, and the next may work.
//
// Console.print won't do: it reports no failure, and after one it drops all that follows.
import io
import tasks
import unix
import ./ending

pub type Output {
  pub readonly is_terminal: Bool,
  is_failing: Bool = false,
  has_said_stopped: Bool = false,
  unfinished: List<u8> = [],  // This ends the board that was cut short, and goes before the next.
  size_at_cut: Int = 0,
}

// After `spoiled`, any part of the text may have been written.
pub type Outcome = written | not_begun | spoiled

pub fn Output.new() -> Output { Output { is_terminal: Terminal.is_terminal(:output) } }

// Ends the program if the reader has gone.
pub fn Output.write(edit self, text: Str) -> Outcome {
  claim @is_terminal == old @is_terminal
  claim before Stdout.write_unbuffered(bytes, _) {
    bytes == text or bytes == old @unfinished + text
  }

  claim (result is :written) == (last Stdout.write_unbuffered returned :done)

  // It warns when writes start to fail, and not again until one has worked.
  claim before Log.line(_) { last Stdout.write_unbuffered returned :failed(_) }
  claim if last Stdout.write_unbuffered returned :failed(_) {
    @is_failing and (warn called) == not old @is_failing
  } else {
    @is_failing == (old @is_failing and result is not :written)
  }

  size_before = file_size()
  if size_before < @size_at_cut { @unfinished = [] }  // The file was emptied to make room.

  bytes = concat([@unfinished, text])
  match Stdout.write_unbuffered(bytes, ending.time_to_finish_write.ms()) {
    :done => {
      self = Output { is_terminal: @is_terminal, has_said_stopped: @has_said_stopped }
      return :written
    }
    :canceled | :timed_out => return :not_begun
    :torn(count) => @note_cut(bytes, count)
    :failed(:closed) => {
      @say_stopped()
      tasks.quit(1)
    }
    :failed(_) => {
      // A failed write doesn't say how far it got, but a file's size does.
      @size_at_cut = file_size()
      @note_cut(bytes, @size_at_cut - size_before)
      if not @is_failing { warn() }
      @is_failing = true
    }
    :malformed => {}
  }

  :spoiled
}

fn warn() { Log.line("CAN'T DRAW: treat no area as open") }

// What went to a pipe or a file can't be taken back, and its reader may never show the last board.
pub fn Output.say_stopped(edit self) {
  if @is_terminal or @has_said_stopped { return }

  Log.line("STOPPED: treat no area as open")
  @has_said_stopped = true
}

// Keeps the rest of the line that was cut, since "OPEN     bay" may be the start of bay-2's, and
// the blank line that ends a board. A terminal is cleared instead.
fn Output.note_cut(edit self, bytes: [u8], count: Int) {
  if @is_terminal or not (0 < count < bytes.size) { return }

  if count <= @unfinished.size {
    @unfinished.remove_range(0, count)
  } else if bytes[count - 1] == '\n' {
    @unfinished = ['\n']
  } else {
    @unfinished = concat([bytes[count..].cut('\n').0, "\n\n"])
  }
}

// This is 0 for a pipe or a terminal, and where the system won't say.
fn file_size() -> Int {
  stat = io.stat("/dev/stdout") catch _ { none }
  stat?.size else 0
}
