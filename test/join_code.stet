// Starts the built server with real values of JOIN_CODE, since it's the operating system that says
// whether a variable is empty or unset.
import exec
import io
import settings
import system { Setting }
import ./harness { verify }

fn verify_refuses(code: Setting) {
  program = settings.program("PROGRAM") else panic("PROGRAM isn't set")
  options = exec.Start {
    settings: [
      exec.EnvVar { name: "JOIN_CODE", value: code },
      exec.EnvVar { name: "DATA", value: "data" },
    ],
    overrides: exec.any_environment(),
  }

  ended = exec.run(program, options, timeout: 30s)
  verify(ended.status is :exited(2), "the server refuses to start")

  // A build for tests follows the message with where it came from.
  said = ended.error.utf8_lossy()
  verify(said.starts_with("error: JOIN_CODE: must have at least 16 characters\n"), "it says why")
  verify(code == "" or not said.contains(code), "it doesn't show the code")
  verify(not io.exists("data"), "it hasn't opened its data")
}

fn main() {
  verify_refuses("")
  verify_refuses("fifteen-letters")
}
