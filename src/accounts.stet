// The name of the account that's running, for when $USER doesn't give it.
import exec
import io
import unix { Process }
import ./messages { warn }

// A directory server may be down along with the project, and that mustn't hold up a save for long.
const lookup_wait = 30s

// Returns the account's number if it has no name, or if that can't be found out.
pub fn current_name() -> Text {
  number = "{Process.user()}"
  name_in_passwd(number) else name_in_directory() else number
}

// If the file can't be read, `id` is asked.
fn name_in_passwd(number: Str) -> Text? {
  contents = io.read("/etc/passwd") catch _ { return none }
  for line in contents.utf8_lossy().lines() {
    [name, _, id, ..] = line.split(':').list() else continue
    is_account = name.get(0) is not (none | some('#' | '+' | '-'))
    if is_account and id == number { return name }
  }

  none
}

// Studios often keep their accounts in LDAP, which only the system's C library can ask. A timer may
// have no $PATH.
fn name_in_directory() -> Text? {
  answer = exec.run("/usr/bin/id -un", timeout: lookup_wait) catch e {
    warn("can't look up the account's name, so its number is used: {e}")
    return none
  }

  (try answer.output_if_ok()).utf8_lossy().trim()
}
