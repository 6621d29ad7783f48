// Starting and stopping the daemon, and what outlasts a crash.
import exec { Script }
import server/scenarios {
  CommandResult, becomes_true, kill, power_loss, read_file, remove_file, run_command,
  set_disk_fault, start_command, wait,
}
import ./february { deliver, deliver_month_end, standings, with_month_end, with_three_reports }
import ./machine { output, refusal, restart, restart_after_power_cut, start_daemon, stubborn }

with scenarios

test "a second daemon refuses to start, and leaves the first one serving" {
  with_three_reports(_ => {
    expect run_command("bank serve")
      == CommandResult { exit_code: 1, stderr: "periods: another daemon is using bank\n" }
    expect output("announce cash 2027-02-01 1").starts_with("recorded")
  })
}

test "a new daemon waits for one that's on its way out" {
  with_three_reports(first => {
    second = start_command("bank serve")
    wait(1s)
    first.signal(:term)
    expect becomes_true(5s, () => second.stderr().contains("listening"))
  })
}

test "the daemon doesn't start without its calendar" {
  with_three_reports(_ => {
    kill()
    remove_file("bank/holidays.txt")
    expect refusal("serve") == "bank/holidays.txt: no such file or folder"
  })
}

test "a command that ignores SIGTERM delays the daemon's exit by five seconds" {
  with_three_reports(process => {
    Exec.register_once("liquidity", stubborn)
    deliver("cash", [25])
    deliver("fx", [25])
    process.signal(each(:term, :int))
    wait(4500ms)
    expect process.exit_code() is none and Exec.signals == [:term, :cont]
    expect process.wait_for_exit(1s) == 0 and Exec.signals.has(:kill)
  })
}

// A service manager signals the commands along with the daemon, and may send SIGHUP too. A command
// that then exits with 0 has only cleaned up.
test "a run that ends after the daemon was told to stop doesn't count, even if the daemon was busy" {
  with_three_reports(process => {
    Exec.register_once("liquidity", Script { steps: [:sleep(2s)] })
    deliver("cash", [25])
    deliver("fx", [25])
    set_disk_fault(:slow(5s))
    _ = start_command("bank announce cash 2027-02-26 1")
    wait(1s)
    process.signal(:hup)
    process.signal(each(:term, :int))
    expect process.wait_for_exit(5m) == 0

    set_disk_fault(:ok)
    _ = start_daemon()
    expect output("show liquidity 2027-02-25").starts_with("liquidity 2027-02-25: running\n")
  })
}

test "a restart repeats the run that it interrupted, in a new folder, and no finished one" {
  with_three_reports(process => {
    deliver("cash", [25, 26])
    deliver("fx", [25])
    wait(11s)
    deliver("fx", [26])
    wait(1s)
    if each(true, false) {
      power_loss()
    } else {
      process.signal(:term)
      expect process.wait_for_exit(10s) == 0
    }

    _ = start_daemon()
    wait(11s)
    expect output("status liquidity").starts_with("liquidity 2027-03-01")
    expect read_file("bank/runs/liquidity/2027-02-26/2/inputs.csv") is not none
    expect Exec.calls.size == 3
  })
}

test "a restart fills all of its room at once" {
  with_three_reports(_ => {
    deliver("cash", [25, 26])
    deliver("fx", [25, 26])
    restart()
    wait(1s)
    expect Exec.calls.size == 4
  })
}

test "an announcement that was acknowledged outlasts a power cut" {
  with_three_reports(_ => {
    expect output("announce cash 2027-02-01 2").starts_with("recorded")
    restart_after_power_cut()
    expect output("announce cash 2027-02-01 1").ends_with("already have revision 2")
  })
}

test "the files of a current or submitted result outlast a power cut" {
  with_month_end(() => {
    csv = deliver_month_end()
    wait(1s)
    standing = each("current", "submitted")
    if standing == "submitted" { _ = output("submit books 2027-02 1") }
    restart_after_power_cut()

    expect output("show books 2027-02").starts_with("books 2027-02: {standing}\n")
    expect read_file("bank/runs/books/2027-02/1/inputs.csv") == csv
    expect read_file("bank/runs/books/2027-02/1/output/tables/used.csv") == csv
  })
}

test "a daemon that can't save an announcement stops, and doesn't acknowledge it" {
  with_three_reports(process => {
    set_disk_fault(:full)
    expect run_command("bank announce cash 2027-02-01 1").exit_code == 3
    expect process.wait_for_exit(10s) == 1

    set_disk_fault(:ok)
    _ = start_daemon()
    expect output("announce cash 2027-02-01 1").starts_with("recorded")
  })
}

test "a daemon that stops for its journal lets its commands clean up" {
  with_three_reports(process => {
    deliver("cash", [25])
    deliver("fx", [25])
    set_disk_fault(:full)
    expect run_command("bank announce cash 2027-02-26 1").exit_code == 3
    expect process.wait_for_exit(10s) == 1 and Exec.signals.first() == :term
  })
}

// The kill comes between an event's write and its sync, so the event may not be on the disk.
test "after a crash, the daemon doesn't serve from a journal that it has no room to recover" {
  with_three_reports(_ => {
    deliver("cash", [25])
    set_disk_fault(:slow(5s))
    _ = start_command("bank announce cash 2027-02-26 1")
    wait(1s)
    kill()
    set_disk_fault(:full)
    second = start_command("bank serve")
    expect second.wait_for_exit(10s) == 1
    expect second.stderr().contains("no room to recover the journal")

    set_disk_fault(:ok)
    _ = start_daemon()
    expect output("announce cash 2027-02-25 1").starts_with("ignored")
  })
}

test "whatever fails, nothing that was acknowledged is lost, and the rest can be repeated" {
  set_time_limit(120s)
  with_three_reports(_ => {
    deliver("cash", [25, 26])
    deliver("fx", [25])
    wait(11s)
    submitted_inputs = read_file("bank/runs/liquidity/2027-02-25/1/inputs.csv")

    requests: [Str] = [
      "submit liquidity 2027-02-25 1",
      "announce fx 2027-02-26 1",
      "announce fx 2027-02-26 2",
    ]
    exit_codes = simulate(() => {
      codes = requests.map(request => run_command("bank {request}").exit_code)
      wait(11s)
      codes
    })

    restart_after_power_cut()
    for index, request in requests {
      reply = output(request)
      if exit_codes[index] == 0 { expect reply.contains("already") }
    }

    // A fault may have failed the last run, and then it's left for a person to repeat.
    wait(1m)
    if standings().has("liquidity 2027-02-26: failed") { _ = output("rerun liquidity 2027-02-26") }
    _ = output("announce fx 2027-02-25 2")
    wait(1m)

    shown = output("show liquidity 2027-02-26")
    expect shown.starts_with("liquidity 2027-02-26: current\n")
    expect shown.ends_with(
      "succeeded\n  used cash 2027-02-26 revision 1\n  used fx 2027-02-26 revision 2"
    )
    last_run = shown.count("started at")
    expect read_file("bank/runs/liquidity/2027-02-26/{last_run}/inputs.csv")
      == "feed,date,revision\ncash,2027-02-26,1\nfx,2027-02-26,2\n"

    expect output("show liquidity 2027-02-25").count("started at") == 1
    expect read_file("bank/runs/liquidity/2027-02-25/1/inputs.csv") == submitted_inputs
  })
}
