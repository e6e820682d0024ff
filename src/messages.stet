// What the program prints. Names come from other people's records, so none may start a new line or
// move the cursor.
import printf

// Prints a result. Scripts read these, so paths aren't quoted.
pub fn say(line: Str) { Console.print(printf.replace_control_chars(line)) }

pub fn warn(line: LogLine) { Log.line("homeward: {line}") }
