// Taking back a revision.
import exec
import tasks
import server/scenarios { run_command, wait }
import ./january { after_first_run, during_first_run, progress, show_first_day, submit_first_run }
import ./machine {
  heedless, is_done, let_run, output, refusal, restart, restart_after_power_cut, send_raw,
}

with scenarios

test "a mistyped revision can be withdrawn, and is then barred for good" {
  after_first_run(() => {
    let_run("announce cash 2027-01-04 20270104")
    withdrawal = "withdraw cash 2027-01-04 20270104 2"
    expect output(withdrawal) == """
      withdrew cash 2027-01-04 revision 20270104: the latest is now revision 2
        stale: liquidity 2027-01-04 run 2
      """
    wait(11s)
    expect show_first_day() == """
      liquidity 2027-01-04: current
      run 1, started at 2027-01-07, succeeded
        used cash 2027-01-04 revision 1
        used fx 2027-01-04 revision 1
      run 2, started at 2027-01-07, succeeded
        used cash 2027-01-04 revision 20270104
        used fx 2027-01-04 revision 1
      run 3, started at 2027-01-07, succeeded
        used cash 2027-01-04 revision 2
        used fx 2027-01-04 revision 1
      """

    restart()
    expect output(withdrawal) == "cash 2027-01-04 revision 20270104 was already withdrawn"
    expect refusal("announce cash 2027-01-04 20270104")
      == "cash 2027-01-04 revision 20270104 was withdrawn"
    wait(11s)
    expect Exec.calls.size == 3

    _ = output("announce cash 2027-01-04 3")
    expect show_first_day().contains("run 4, started at 2027-01-07, is running\n")
  })
}

test "an announcement that was ignored behind a mistyped revision has to be repeated" {
  after_first_run(() => {
    let_run("announce cash 2027-01-04 20270104")
    for revision in 2..=3 {
      expect output("announce cash 2027-01-04 {revision}").starts_with("ignored")
    }

    expect output("withdraw cash 2027-01-04 20270104 2")
      .ends_with("\n  stale: liquidity 2027-01-04 run 2")
    expect_current_on(run: 3, revision: 2)
    expect output("announce cash 2027-01-04 3").starts_with("recorded")
    expect_current_on(run: 4, revision: 3)
  })
}

// Waits for that run, which has to become current on that revision of cash.
fn expect_current_on(run: Int, revision: Int) {
  wait(11s)
  expect show_first_day().starts_with("liquidity 2027-01-04: current\n")
  expect show_first_day().ends_with("""
    run {run}, started at 2027-01-07, succeeded
      used cash 2027-01-04 revision {revision}
      used fx 2027-01-04 revision 1
    """)
}

test "a submitted result is no longer stale once its revision is the latest again" {
  after_first_run(() => {
    _ = output(submit_first_run)
    _ = output("announce cash 2027-01-04 20270104")
    expect show_first_day().starts_with("liquidity 2027-01-04: submitted, but stale\n")

    if each(true, false) {
      expect not output("withdraw cash 2027-01-04 20270104 1").contains("stale")
    } else {
      expect output("withdraw cash 2027-01-04 20270104 0").contains("stale: liquidity")
      expect not output("announce cash 2027-01-04 1").contains("stale")
    }

    wait(11s)
    expect show_first_day().starts_with("liquidity 2027-01-04: submitted\n")
    expect not output("status").contains("2027-01-04") and progress(4).runs == 1
  })
}

test "only the latest revision can be withdrawn, for a lower one that hasn't been" {
  after_first_run(() => {
    _ = output("announce cash 2027-01-04 5")
    expect refusal("withdraw cash 2027-01-04 1 0")
      == "the latest revision of cash 2027-01-04 is 5, not 1"
    expect refusal("withdraw cash 2027-01-04 5 5") == "revision 5 isn't lower than 5"
    expect refusal("withdraw cash 2027-01-04 5 6") == "revision 6 isn't lower than 5"
    expect refusal("withdraw cash 2027-01-05 5 1") == "cash 2027-01-05 hasn't been announced"
    _ = output("withdraw cash 2027-01-04 5 2")
    expect refusal("withdraw cash 2027-01-04 5 1")
      == "the latest revision of cash 2027-01-04 is 2, not 5"
    _ = output("announce cash 2027-01-04 9")
    expect refusal("withdraw cash 2027-01-04 9 5") == "cash 2027-01-04 revision 5 was withdrawn"
  })
}

test "a run whose input changed midway is discarded, even if that change is withdrawn" {
  during_first_run(heedless, _ => {
    _ = output("announce cash 2027-01-04 7")
    _ = output("withdraw cash 2027-01-04 7 1")
    wait(1m)
    expect show_first_day() == """
      liquidity 2027-01-04: current
      run 1, started at 2027-01-07, was discarded: its inputs changed midway
        used cash 2027-01-04 revision 1
        used fx 2027-01-04 revision 1
      run 2, started at 2027-01-07, succeeded
        used cash 2027-01-04 revision 1
        used fx 2027-01-04 revision 1
      """
  })
}

test "a loader can withdraw a revision on the socket" {
  after_first_run(() => {
    request = `{"command":"withdraw","feed":"cash","date":"2027-01-04","wrong":1,"right":0}`
    expect send_raw(request.replace(":0", ":-1") + "\n").contains("can't be negative")
    expect send_raw("{request}\n").starts_with(`{"done":"withdrew cash 2027-01-04 revision 1`)
  })
}

type FewRevisions = Int where 0 <= it <= 4

type LoaderStep =
  | announce(FewRevisions)
  | withdraw_latest(right: FewRevisions)
  | let_runs_end
  | lose_power

type LoaderSteps = List<LoaderStep> where it.size <= 10

test "after any slips, the current result is from the revision that the loader stands by" (
  steps: LoaderSteps,
) {
  set_time_limit(120s)
  after_first_run(() => {
    var meant = 1, barred = Set<Int>()
    for step in steps + [:let_runs_end] {
      match step {
        :announce(revision) => {
          expect is_done("announce cash 2027-01-04 {revision}") == not barred.has(revision)
          if not barred.has(revision) { meant = max(meant, revision) }
        }
        :withdraw_latest(right) => {
          is_valid = right < meant and not barred.has(right)
          expect is_done("withdraw cash 2027-01-04 {meant} {right}") == is_valid
          if is_valid { barred.add(replace(edit meant, right)) }
        }
        :let_runs_end => wait(11s)
        :lose_power => restart_after_power_cut()
      }

      shown = show_first_day()
      if step is :let_runs_end or shown.contains(": current\n") {
        expect shown.contains(": current\n")
        expect shown.ends_with("revision {meant}\n  used fx 2027-01-04 revision 1")
      }
    }
  })
}

test "when withdrawals race a submission, one takes effect, and the result is submitted or rerun" {
  after_first_run(() => {
    (submission, replies) = simulate(
      only: [],
      () => tasks.all(
        () => run_command("bank submit liquidity 2027-01-04 1"),
        () => tasks.map_index(2, _ => output("withdraw cash 2027-01-04 1 0")),
      ),
    )

    expect replies.count(reply => reply.starts_with("withdrew")) == 1
    expected = if submission.exit_code == 0 { "submitted, but stale" } else { "running" }
    expect show_first_day().starts_with("liquidity 2027-01-04: {expected}\n")
  })
}
