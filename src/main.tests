// The tests of the whole command are in end_to_end/, which has a file for each subject. A test
// builds its grid and plans with texts.tests, or takes them from sites.tests, and then runs the
// command inside `with_files`. That's here because only this file can reach `main`.
import server/scenarios

// Installs the real main on a simulated machine that has these files, each a name and its text.
pub fn with_files(files: [(Str, Text)], scene: fn()) {
  contents = files.map(((name, text)) => (name, text.bytes))
  scenarios.run(main, autostart: false, files: contents, scene)
}
