// Deleting old runs' folders.
import exec { Script }
import io
import json
import tasks
import server/scenarios {
  power_loss, read_file, run_command, set_disk_fault, start_command, wait, write_file,
}
import ../protocol { Reply }
import ./disk { back_up, delete, make_link, names_in, set_mode }
import ./february { finish_february, with_three_reports }
import ./january {
  after_first_run, during_first_run, first_day_status, keep_first_day, liquidity_alone,
  nothing_pruned, prune_both_days, prune_first_day, restate_first_day, show_first_day,
}
import ./machine {
  Bank, is_done, let_run, output, refusal, reload_with, restart, restart_after_power_cut, send_raw,
  with_bank,
}

with scenarios

const liquidity_and_capital = """
  \{"reports": [
    \{"name": "liquidity", "cadence": "daily", "feeds": ["cash"],
     "first_date": "2027-01-04", "command": ["liquidity"]},
    \{"name": "capital", "cadence": "monthly", "feeds": ["ledger"],
     "first_date": "2026-12-01", "command": ["capital"]}
  ]}
  """

// Runs 1 to 3 of liquidity have succeeded for 2027-01-05, and then for 2027-01-04, each on that
// revision of cash. Nothing has arrived for capital.
fn after_three_runs(scene: fn()) {
  with_bank(Bank { reports: liquidity_and_capital, command: Script {} }, _ => {
    for day in [5, 4] {
      for revision in 1..=3 { let_run("announce cash 2027-01-0{day} {revision}") }
    }

    scene()
  })
}

// What prune says of these runs of liquidity, for a day in January.
fn pruned(day: Int, runs: [Int]) -> Text {
  runs.map(run => "pruned liquidity 2027-01-0{day} run {run}").join("\n")
}

test "prune deletes the earlier runs of the periods before its date, and changes nothing else" {
  after_three_runs(() => {
    (status, shown, journal) = (output("status"), show_first_day(), back_up("journal"))
    var others = back_up("runs/liquidity")
    others.retain((path, _) => not ["1", "2"].any(run => path.starts_with("2027-01-04/{run}/")))

    expect output("prune liquidity 2027-01-04") == nothing_pruned
    expect output(prune_first_day)
      == "pruned liquidity 2027-01-04 run 1\npruned liquidity 2027-01-04 run 2"
    expect names_in("liquidity/2027-01-04") == ["3"] and back_up("runs/liquidity") == others
    expect output("status") == status and show_first_day() == shown
    expect shown.starts_with("liquidity 2027-01-04: current\n") and shown.count("used cash") == 3
    expect output(prune_first_day) == nothing_pruned
    expect back_up("journal") == journal and Exec.calls.size == 6
  })
}

test "after pruning, a restart runs nothing, and run numbers go on from where they were" {
  after_three_runs(() => {
    expect output(prune_both_days) == "{pruned(4, [1, 2])}\n{pruned(5, [1, 2])}"
    restart()
    wait(1s)
    expect Exec.calls.size == 6
    let_run("announce cash 2027-01-04 4")
    expect names_in("liquidity/2027-01-04") == ["3", "4"]
    expect output(prune_both_days) == pruned(4, [3])
  })
}

test "prune deletes earlier runs however they ended, and leaves a submitted period submitted" {
  after_three_runs(() => {
    Exec.register_once("liquidity", Script { code: 1 })
    for _ in 4..=5 { let_run("rerun liquidity 2027-01-04") }
    _ = output("submit liquidity 2027-01-04 5")
    expect output(prune_first_day) == pruned(4, [1, 2, 3, 4])
    expect show_first_day().starts_with("liquidity 2027-01-04: submitted\n")
  })
}

test "a new command reruns nothing, and if its rerun fails, prune deletes the only good result" {
  after_first_run(() => {
    Exec.register("broken", Script { code: 1 })
    reload_with("reports.json", liquidity_alone.replace(`["liquidity"]`, `["broken"]`))
    wait(11s)
    expect show_first_day().starts_with("liquidity 2027-01-04: current\n") and Exec.calls.size == 1

    let_run("rerun liquidity 2027-01-04")
    expect output(prune_first_day) == "pruned liquidity 2027-01-04 run 1"
    expect names_in("liquidity/2027-01-04") == ["2"]
    expect show_first_day().starts_with("liquidity 2027-01-04: failed\n")
    expect show_first_day().count("started at") == 2
  })
}

test "prune never deletes a run that was submitted, whatever became of its amendment" {
  after_three_runs(() => {
    _ = output("submit liquidity 2027-01-04 3")
    submitted = back_up("runs/liquidity/2027-01-04/3")
    let_run(restate_first_day)
    let_run("announce cash 2027-01-04 4")
    _ = output(each("status", "submit liquidity 2027-01-04 5", keep_first_day))

    expect output(prune_first_day) == pruned(4, [1, 2, 4])
    expect names_in("liquidity/2027-01-04")[..3] == ["3", "5", "submitted-3"]
    expect back_up("runs/liquidity/2027-01-04/3") == submitted
  })
}

test "a month is only pruned by a date after its last day" {
  after_three_runs(() => {
    // The weekends are refused.
    for day in 1..=31 { _ = is_done("announce ledger 2026-12-{day.zero_pad(2)} 1") }
    wait(1s)
    let_run("announce ledger 2026-12-08 2")
    liquidity = back_up("runs/liquidity")

    expect output("prune capital 2026-12-31") == nothing_pruned
    expect output("prune capital 2027-01-01") == "pruned capital 2026-12 run 1"
    expect output("prune capital 2027-01-09") == nothing_pruned
    expect back_up("runs/liquidity") == liquidity
  })
}

test "prune accepts a retired report just if it has runs" {
  after_three_runs(() => {
    expect output("prune capital 2027-01-09") == nothing_pruned
    reload_with("reports.json", `{"reports": []}`)
    expect output(prune_first_day) == pruned(4, [1, 2])

    before = back_up("runs")
    expect refusal("prune nonesuch 2027-01-09") == "there's no report named nonesuch"
    expect refusal("prune capital 2027-01-09") == "there's no report named capital"
    expect run_command("bank prune liquidity 2027-02").exit_code == 2
    expect back_up("runs") == before
  })
}

test "prune can be sent on the socket" {
  after_three_runs(() => {
    reply = send_raw(`{"command":"prune","report":"liquidity","before":"2027-01-05"}` + "\n")
    expect json.decode<Reply>(reply) == :done("{pruned(4, [1, 2])}\n")
  })
}

test "prune leaves a run that's going, and deletes one that was discarded or interrupted" {
  during_first_run(Script { steps: [:sleep(10s)] }, _ => {
    _ = output("announce cash 2027-01-04 2")
    wait(1s)
    restart()
    expect output(prune_first_day) == pruned(4, [1, 2])
    expect first_day_status().starts_with("liquidity 2027-01-04: running")
    wait(11s)
    expect show_first_day().starts_with("liquidity 2027-01-04: current\n") and Exec.calls.size == 3
  })
}

test "prune passes over a folder that has gone, other names, and what a link leads to" {
  after_three_runs(() => {
    write_file("outside/figures", "kept")
    for name in ["notes.txt", "02/log", "2.old/log"] {
      write_file("bank/runs/liquidity/2027-01-04/{name}", "kept")
    }

    delete("bank/runs/liquidity/2027-01-04/1")
    make_link("bank/runs/liquidity/2027-01-04/2/output/link", "/here/outside")

    expect output(prune_first_day) == pruned(4, [2])
    expect names_in("liquidity/2027-01-04") == ["02", "2.old", "3", "notes.txt"]
    expect read_file("bank/runs/liquidity/2027-01-04/notes.txt") == "kept"
    expect read_file("outside/figures") == "kept"
  })
}

test "prune leaves a file or a link that's in place of a run's folder" {
  after_three_runs(() => {
    for run in 1..=2 { delete("bank/runs/liquidity/2027-01-04/{run}") }
    write_file("bank/runs/liquidity/2027-01-04/1", "archived")
    make_link("bank/runs/liquidity/2027-01-04/2", "3")

    before = back_up("runs")
    expect output(prune_first_day) == nothing_pruned
    expect names_in("liquidity/2027-01-04") == ["1", "2", "3"] and back_up("runs") == before
  })
}

test "there's nothing to prune once the folders above the runs have been cleared away" {
  after_three_runs(() => {
    folder: Path = each("bank/runs", "bank/runs/liquidity", "bank/runs/liquidity/2027-01-04")
    delete(folder)
    expect output(prune_first_day) == nothing_pruned
    expect not scenarios.main_host().run_function(() => io.exists(folder))
  })
}

test "prune doesn't follow a link to a later period's folder" {
  after_three_runs(() => {
    delete("bank/runs/liquidity/2027-01-04")
    make_link("bank/runs/liquidity/2027-01-04", "2027-01-05")

    expect refusal(prune_first_day).count("couldn't delete liquidity 2027-01-04") == 2
    expect names_in("liquidity/2027-01-05") == ["1", "2", "3"]
  })
}

test "prune names a folder that it can't delete, and deletes the others" {
  after_three_runs(() => {
    folder: Path = "bank/runs/liquidity/2027-01-04/1"
    set_mode(folder, 0o555)
    expect refusal(prune_both_days).split_text("\nperiods: ").list() == [
      "pruned liquidity 2027-01-04 run 2",
      "pruned liquidity 2027-01-05 run 1",
      "pruned liquidity 2027-01-05 run 2",
      "couldn't delete liquidity 2027-01-04 run 1: bank/runs/liquidity/2027-01-04/1: access is denied",
    ]
    expect names_in("liquidity/2027-01-04") == ["1", "3"]
    expect names_in("liquidity/2027-01-05") == ["3"]

    set_mode(folder, 0o755)
    expect output(prune_both_days) == pruned(4, [1])
  })
}

test "prune isn't acknowledged until it's on the disk, even if an earlier one did the deleting" {
  after_three_runs(() => {
    scenarios.main_host().edit_disk((edit disk) => disk.failing_syncs = 1)
    expect refusal(prune_both_days).contains("couldn't sync the deletions")
    expect output(prune_both_days) == nothing_pruned
    power_loss()
    for day in 4..=5 { expect names_in("liquidity/2027-01-0{day}") == ["3"] }
  })
}

test "whatever fails during prune, the daemon starts again, and a repeat finishes the job" {
  set_time_limit(120s)
  after_three_runs(() => {
    var last_runs = back_up("runs")
    last_runs.retain((path, _) => path.contains("/3/"))
    code = simulate(() => run_command("bank {prune_both_days}").exit_code)
    restart_after_power_cut()

    reply = output(prune_both_days)
    if code == 0 { expect reply == nothing_pruned }
    for day in 4..=5 { expect names_in("liquidity/2027-01-0{day}") == ["3"] }
    expect back_up("runs") == last_runs and Exec.calls.size == 6
  })
}

test "when prunes race a submission and a correction, each folder goes once, and no submitted one" {
  after_three_runs(() => {
    (replies, is_submitted, _) = simulate(
      only: [],
      () => tasks.all(
        () => tasks.map_index(2, _ => output(prune_first_day)),
        () => is_done("submit liquidity 2027-01-04 3") and is_done(restate_first_day),
        () => output("announce cash 2027-01-04 4"),
      ),
    )

    wait(1s)
    said = replies.join("\n") + output(prune_first_day)
    for run in 1..=2 { expect said.count(pruned(4, [run])) == 1 }
    expect names_in("liquidity/2027-01-04").has("3") == is_submitted
  })
}

test "a slow prune is answered, and so is a loader that waited, and no run times out for it" {
  with_three_reports(_ => {
    finish_february()
    _ = output("rerun liquidity 2027-02-25")
    set_disk_fault(:slow(90s))
    pruner = start_command("bank prune liquidity 2027-02-26")
    wait(1s)
    loader = start_command("bank announce cash 2027-03-01 1")
    set_disk_fault(:ok)
    wait(70s)
    expect pruner.stdout() == ""
    expect pruner.wait_for_exit(1m) == 0 and loader.wait_for_exit(1s) == 0
    expect output("show liquidity 2027-02-25").starts_with("liquidity 2027-02-25: current\n")
  })
}
