// Restating or keeping a range of periods, with --through.
import exec { Script }
import sockets
import server/scenarios { run_command, wait }
import ./disk { back_up }
import ./machine { Bank, output, reload_with, restart_after_power_cut, send_raw, with_bank }

with scenarios

const risk_alone = """
  \{"reports": [\{"name": "risk", "cadence": \{"rolling": 3}, "feeds": ["fx"],
                "first_date": "2026-12-07", "command": ["risk"]}]}
  """

// Risk has run for 2026-12-07 to 2026-12-11, and all but 2026-12-10 were submitted. Then fx was
// corrected for 2026-12-08, which is in three of those windows.
fn after_corrected_windows(scene: fn()) {
  with_bank(Bank { reports: risk_alone, command: Script {} }, _ => {
    for day in ["11", "10", "09", "08", "07", "04", "03"] {
      _ = output("announce fx 2026-12-{day} 1")
    }

    wait(1s)
    for day in ["07", "08", "09", "11"] { _ = output("submit risk 2026-12-{day} 1") }
    _ = output("announce fx 2026-12-08 2")
    wait(1s)
    scene()
  })
}

const restate_week = "restate risk 2026-12-07 --through 2026-12-11"

const keep_week = "keep risk 2026-12-07 Immaterial --through 2026-12-11"

test "--through acts on the periods in its range that are stale, or for keep being restated" {
  after_corrected_windows(() => {
    expect Exec.calls.size == 6 and output("show risk 2026-12-10").contains("run 2, started")
    expect output(restate_week) == "restating risk 2026-12-08\nrestating risk 2026-12-09"
    wait(1s)
    _ = output("submit risk 2026-12-08 2")
    expect output(keep_week)
      == "kept risk 2026-12-09 run 1\n  fx 2026-12-08 went from revision 1 to 2"

    before = back_up("journal")
    expect output(restate_week) == "there was no period to restate"
    expect output(keep_week) == "there was no period to keep"
    expect back_up("journal") == before and Exec.calls.size == 8
  })
}

test "keep --through works on a retired report, whose periods restate passes over" {
  after_corrected_windows(() => {
    reload_with("reports.json", `{"reports": []}`)
    expect output(restate_week) == "there was no period to restate"
    expect output("keep risk 2026-12 Retired --through 2026-12") == "there was no period to keep"
    expect output(keep_week).count("kept risk") == 4
    expect output("status") == "nothing is unfinished"
  })
}

test "restate and keep can be sent on the socket, and record the user that the system names" {
  after_corrected_windows(() => {
    for request in [
      `{"command":"restate","report":"risk","period":"2026-12-08"}`,
      `{"command":"keep","report":"risk","period":"2026-12-08","reason":"No","through":"2026-12-08"}`,
    ] {
      peer = sockets.Credentials { user: 1234, group: 1, process: 1 }
      Sockets.peer_credentials.answer_next(:known(peer))
      reply = send_raw("{request}\n")
      expect reply.starts_with(`{"done":`) and reply.count("risk 2026-12-") == 1
    }

    expect output("show risk 2026-12-08").count("by user 1234") == 2
  })
}

test "whatever fails, --through takes effect for all of its periods or none" {
  set_time_limit(120s)
  after_corrected_windows(() => {
    (command, effect) = each((restate_week, ": restating, "), (keep_week, ": submitted, and kept"))
    code = simulate(() => run_command("bank {command}").exit_code)
    restart_after_power_cut()
    changed = ["08", "09"].count(day => output("show risk 2026-12-{day}").contains(effect))
    expect changed == 2 or (changed == 0 and code != 0)
  })
}
