// What the scenarios share. They run the real main on a simulated machine, and are in scenes/, with
// a file for each subject. The scripts in test/ use real processes.
import server/scenarios { main_host, run_command }

// Starts a scenario. A filter is either registered with Exec, or played by `filters`, which is
// given its name and returns its exit code.
pub fn with_repipe(filters: concurrent fn(Str) -> u8 = scenarios.no_other_programs, scene: fn()) {
  scenarios.run(main, autostart: false, other_programs: filters, scene)
}

// `stet test --thorough` runs each passing test again with its arguments or input damaged. That can
// turn the N of `-n N` into a huge number, and a filter that always crashes would run for minutes.
pub fn keep_attempts_undamaged() { run_as_written() }

pub fn lines(messages: [Str]) -> Text { messages.map(message => "repipe: {message}\n").join("") }

pub fn is_folder(path: Str) -> Bool { main_host().edit_disk(disk => disk.is_folder(path)) }

// Leaves the folder job with the input "abc" and the output "A". The filters must be `capitals`.
pub fn keep_a_crash() {
  expect run_command("--keep job -n 1 crash", input: "abc").exit_code == 7
}
