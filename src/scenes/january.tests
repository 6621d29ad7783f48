// Scenes in which one daily report, liquidity, begins on Monday 2027-01-04. Today is 2027-01-07.
import exec { Script }
import server/scenarios { HostProcess, wait }
import ./machine { Bank, let_run, output, show, with_bank }

with scenarios

pub const liquidity_alone = """
  \{"reports": [\{"name": "liquidity", "cadence": "daily", "feeds": ["cash", "fx"],
                "first_date": "2027-01-04", "command": ["liquidity"]}]}
  """

pub const with_rates = liquidity_alone.replace(`"fx"`, `"fx", "rates"`)

// Returns reports.json with liquidity under another name.
pub fn with_name(name: Str) -> Text {
  liquidity_alone.replace(`"name": "liquidity"`, "\"name\": \"{name}\"")
}

// Run 1 has just begun for 2027-01-04, on revision 1 of cash and fx. A run takes ten seconds,
// unless `first_run` says otherwise.
pub fn during_first_run(first_run: Script, scene: fn(HostProcess)) {
  with_bank(Bank { reports: liquidity_alone }, process => {
    Exec.register_once("liquidity", first_run)
    for feed in ["cash", "fx"] { _ = output("announce {feed} 2027-01-04 1") }
    scene(process)
  })
}

// That run has succeeded.
pub fn after_first_run(scene: fn()) {
  during_first_run(Script {}, _ => {
    wait(1s)
    scene()
  })
}

// That run has been submitted.
pub fn after_submission(scene: fn()) {
  after_first_run(() => {
    _ = output(submit_first_run)
    scene()
  })
}

// Lets run 1 of liquidity succeed for 2027-01-05 too.
pub fn run_second_day() {
  _ = output("announce fx 2027-01-05 1")
  let_run("announce cash 2027-01-05 1")
}

pub const submit_first_run = "submit liquidity 2027-01-04 1"
pub const restate_first_day = "restate liquidity 2027-01-04"
pub const keep_first_day = "keep liquidity 2027-01-04 'Under the threshold'"
pub const prune_first_day = "prune liquidity 2027-01-05"
pub const prune_both_days = "prune liquidity 2027-01-09"
pub const nothing_pruned = "there was nothing to prune"
pub const first_mark = "bank/runs/liquidity/2027-01-04/submitted-1"

pub fn show_first_day() -> Text { show("liquidity 2027-01-04") }

// Returns all that status says of 2027-01-04.
pub fn first_day_status() -> Text {
  var lines = List<Text>(), is_wanted = false
  for line in output("status").lines() {
    if not line.starts_with(" ") { is_wanted = line.starts_with("liquidity 2027-01-04") }
    if is_wanted { lines.push(line) }
  }

  lines.join("\n")
}

// How far a period has got.
pub data Progress { runs: Int, submissions: Int }

pub fn progress(day: Int) -> Progress {
  shown = output("show liquidity 2027-01-0{day}")
  Progress { runs: shown.count("started at"), submissions: shown.count("was submitted at") }
}
