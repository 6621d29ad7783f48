// The tests in this folder run the real daemon and its clients on a simulated machine. This file
// sets that up, and has what they do to it.
import exec { Script }
import io
import time
import server/scenarios { HostProcess, becomes_true, move_clock, start_command }
import ../main
import ../samples { date }

with scenarios

// What the daemon starts with, in a new folder named bank. `command` is what the programs
// liquidity, capital and risk do. The time is just after 09:00 UTC.
pub data Bank {
  reports: Text,
  holidays: Text = "",
  today: Text = "2027-01-07",
  command: Script = Script { steps: [:sleep(10s)] },
}

pub fn with_bank(bank: Bank, scene: fn(HostProcess)) {
  for program in ["liquidity", "capital", "risk"] { Exec.register(program, bank.command) }
  files: [(Str, [u8])] = [("bank/reports.json", bank.reports), ("bank/holidays.txt", bank.holidays)]
  scenarios.run(main.main, autostart: false, files: files, other_programs: copy_inputs, () => {
    move_clock(time.days_between(time.date(Clock.now()), date(bank.today)) * 24h)
    scene(start_daemon())
  })
}

// Any other program copies its list of inputs to its result. Like most programs, it syncs nothing.
fn copy_inputs(_name: Str) -> u8 {
  inputs = Env.get("PERIODS_INPUTS") else return 2
  folder = Env.get("PERIODS_OUTPUT") else return 2
  io.make_folders("{folder}/tables", durable: false) catch _ { return 1 }
  io.save("{folder}/tables/used.csv", io.read("{inputs}"), durable: false) catch _ { return 1 }
  0
}

pub fn start_daemon(command: Str = "bank serve") -> HostProcess {
  process = start_command(command)
  expect becomes_true(10s, () => process.stderr().contains("listening"))
  process
}
