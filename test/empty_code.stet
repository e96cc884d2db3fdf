// Checks that the built server won't start with an empty JOIN_CODE. A scene can't, because it takes
// an empty variable for one that's unset.
import exec
import settings

fn main() {
  program = settings.program("PROGRAM") else panic("PROGRAM isn't set")
  options = exec.Start {
    settings: [exec.EnvVar { name: "JOIN_CODE", value: "" }],
    overrides: exec.any_environment(),
  }

  ended = exec.run(program, options, timeout: 60s)
  if ended.status is not :exited(2) { panic("the server didn't refuse the setting") }
  if not ended.error.contains("JOIN_CODE") { panic("the error doesn't name the setting") }
}
