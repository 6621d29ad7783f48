// The tests in this folder run the real daemon and its clients on a simulated machine. This file
// sets that up, and has what they do to it.
import exec { Script }
import io
import net
import time
import server/scenarios {
  HostProcess, becomes_true, kill, move_clock, power_loss, run_command, start_command, wait,
  write_file,
}
import ../main
import ../samples { date }

with scenarios

// What the daemon starts with, in a new folder named bank. `command` is what the programs
// liquidity, capital and risk do. The time is just after 09:00 UTC.
pub data Bank {
  reports: Text,
  holidays: Text = "",
  today: Text = "2027-01-07",
  command: Script = Script { steps: [:sleep(10s)] },
}

pub fn with_bank(bank: Bank, scene: fn(HostProcess)) {
  for program in ["liquidity", "capital", "risk"] { Exec.register(program, bank.command) }
  files: [(Str, [u8])] = [("bank/reports.json", bank.reports), ("bank/holidays.txt", bank.holidays)]
  scenarios.run(main.main, autostart: false, files: files, other_programs: copy_inputs, () => {
    move_clock(time.days_between(time.date(Clock.now()), date(bank.today)) * 24h)
    scene(start_daemon())
  })
}

// Any other program copies its list of inputs to its result. Like most programs, it syncs nothing.
fn copy_inputs(_name: Str) -> u8 {
  inputs = Env.get("PERIODS_INPUTS") else return 2
  folder = Env.get("PERIODS_OUTPUT") else return 2
  io.make_folders("{folder}/tables", durable: false) catch _ { return 1 }
  io.save("{folder}/tables/used.csv", io.read("{inputs}"), durable: false) catch _ { return 1 }
  0
}

pub fn start_daemon(command: Str = "bank serve") -> HostProcess {
  process = start_command(command)
  expect becomes_true(10s, () => process.stderr().contains("listening"))
  process
}

pub fn restart() {
  kill()
  _ = start_daemon()
}

pub fn restart_after_power_cut() {
  power_loss()
  _ = start_daemon()
}

// Runs a command that has to succeed, and returns what it printed.
pub fn output(command: Str) -> Text {
  outcome = run_command("bank {command}")
  expect outcome.stderr == "" and outcome.exit_code == 0
  outcome.stdout.trim_end()
}

// Runs a command that has to be refused, and returns the reason.
pub fn refusal(command: Str) -> Text {
  outcome = run_command("bank {command}")
  expect outcome.stdout == "" and outcome.exit_code == 1
  outcome.stderr.trim_prefix("periods: ").trim_end()
}

// Runs a command that may be refused, and returns whether it was carried out.
pub fn is_done(command: Str) -> Bool {
  code = run_command("bank {command}").exit_code
  expect code is 0 | 1
  code == 0
}

// Gives a command, and waits for the run that it starts.
pub fn let_run(command: Str) {
  _ = output(command)
  wait(11s)
}

// Sends these bytes as a client of someone else's might, and returns the reply.
pub fn send_raw(request: Str) -> Text {
  scenarios.main_host().run_function(() => {
    connection = net.connect_at("bank/socket")
    connection.add(request)
    _ = Net.shutdown(connection)
    (connection.next() else []).utf8_lossy()
  })
}

pub fn reload_with(file: Str, contents: Str) {
  write_file("bank/{file}", contents)
  _ = output("reload")
}

// Returns what show says of a job, such as "risk 2027-01-06".
pub fn show(job: Str) -> Text { without_times(output("show {job}")) }

// Leaves out the times of day, which depend on how long each simulated command takes.
fn without_times(text: Str) -> Text {
  text.lines()
    .map(line => {
      (before, some(after)) = line.cut_text("T09:") else return copy line
      before + (after.cut('Z').1 else "")
    })
    .join("\n")
}

pub fn programs_run() -> List<Text> { Exec.calls.map(words => words[0]) }

// It carries on when it's asked to stop, and exits with 0.
pub const heedless = Script { steps: [:sleep(3s)], ignores_signals: true }

// It carries on until it's killed.
pub const stubborn = Script { steps: [:sleep(1000h)], ignores_signals: true }
