// What the program prints. Names come from other people's records, so none may start a new line or
// move the cursor. Scripts read standard output, so paths aren't quoted there.
import io
import printf

// Prints a line of a listing. If that's lost, the run fails.
pub fn list(line: Str) { Console.print(printf.replace_control_chars(line)) }

// Tells what has been done. It's still done if nobody can be told, so the run goes on.
pub fn say(line: Str) {
  io.write_stdout("{printf.replace_control_chars(line)}\n") catch e {
    warn("couldn't print {line}: {e}")
  }
}

pub fn warn(line: LogLine) { Log.line("homeward: {line}") }
