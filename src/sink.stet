// Takes a report a line at a time, so that one layout serves both for printing and for saving.
import io

// A report can run to gigabytes, so a sink that prints holds only about this many bytes of it.
const print_size = 65_536

pub type Sink {
  pub readonly prints: Bool,     // Otherwise it holds every line, to be saved.
  pub readonly held: Text = "",  // all that hasn't been printed
}

pub spec fn line(text: Str) -> [u8] { text.bytes + ['\n'] }

// Whether a function has given the sink just these bytes, and printed nothing else.
pub spec fn has_taken(before: Sink, after: Sink, bytes: [u8]) -> Bool {
  after.prints == before.prints
    and io.printed() is some(printed)
    and printed + after.held.bytes == before.held.bytes + bytes
    and (after.prints or printed.size == 0)
}

pub fn Sink.new(prints: Bool) -> Sink { Sink { prints } }

pub fn Sink.add_line(edit self, text: Str) fails io.Error {
  claim if succeeds { has_taken(old self, self, line(text)) }
  claim if succeeds and @prints { @held.size < print_size }

  @held.add(text)
  @held.push('\n')
  if @prints and @held.size >= print_size { @print_held() }
}

pub fn Sink.print_held(edit self) fails io.Error {
  claim if succeeds { io.printed() == (old @held).bytes and @held == "" }

  io.with_stdout(add => add(@held))
  @held.clear()
}
