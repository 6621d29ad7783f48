// Runs the reports' commands, each in a new folder of its own.
import children { Children }
import exec
import file_details
import io
import time
import ./config { Report }
import ./home { Home, output_name }
import ./ledger { Outcome, RunId }
import ./revisions { Input }

// How long a command has to clean up, between SIGTERM and SIGKILL.
const grace = 5s

// How long the processes that a command started may outlast it. A helper such as `tee` only begins
// to finish once the command has exited.
const helper_grace = 5s

pub type Runner { home: Home, commands: Children<RunId>, stopping: Set<RunId> = Set() }

pub data Ending { run: RunId, outcome: Outcome }

pub fn Runner.new(home: Home) -> Runner {
  // The commands aren't sent any input, so they need no room to queue it.
  Runner { home, commands: Children<RunId>.new(0) }
}

// Fails if the run's folder can't be set up. Otherwise `next_ending` will report how it went.
pub fn Runner.start(edit self, run: RunId, report: Report, inputs: [Input], amends: Int?) {
  // A command only starts in a folder that has just been made, and so holds no earlier result.
  claim before exec.start(_, _) {
    any file_details.make_folder(made, _, _) returned _ {
      made.display() == (old @home).run_folder(run).display()
    }
  }

  // By then it can read every one of its inputs.
  claim before exec.start(_, _) {
    any io.save_new(_, saved, _) returned _ { saved == csv_of(inputs) }
  }

  folder = @home.run_folder(run)
  make_run_folder(@home, run, inputs)

  // The command runs in another folder, so it needs absolute paths.
  absolute = io.real_path(folder)
  var options = exec.Start {
    folder: @home.folder,
    output: :file("{folder}/log", :append),
    error: :same_as_output,
    // Whatever the command starts ends with it, so nothing can go on writing to a finished result.
    group: :tree(helper_grace),
    env: [
      exec.Variable { name: "PERIODS_REPORT", value: run.job.report },
      exec.Variable { name: "PERIODS_PERIOD", value: "{run.job.period}" },
      exec.Variable { name: "PERIODS_INPUTS", value: "{absolute}/inputs.csv" },
      exec.Variable { name: "PERIODS_OUTPUT", value: "{absolute}/{output_name}" },
    ],
  }

  if amends is some(number) {
    // That run's own folder may have been archived, and the command may not need it.
    parent = io.real_path(@home.job_folder(run.job))
    amended = "{parent}/{number}/{output_name}"
    options.env.push(exec.Variable { name: "PERIODS_AMENDS", value: amended })
  } else {
    options.settings.push(exec.unset("PERIODS_AMENDS"))  // The daemon may have inherited one.
  }

  started = exec.start(exec.any_program(report.command[0], report.command[1..]), options)
  timeout = report.timeout?.duration() else forever
  if not @commands.add(run, started, timeout, exec.StopOptions { grace }) {
    panic("no run is started twice")
  }
}

// Fails if the folder exists, since whoever put it there may have restored a submitted result.
fn make_run_folder(home: Home, run: RunId, inputs: [Input]) {
  folder = home.run_folder(run)
  io.make_folders(home.job_folder(run.job))
  file_details.make_folder(folder, 0o777)
  file_details.make_folder(home.output_folder(run), 0o777)

  var csv = "feed,date,revision\n"
  for index, input in inputs {
    invariant csv.bytes == csv_of(inputs[..index])

    csv += "{input.source.feed},{input.source.date},{input.revision}\n"
  }

  io.save_new("{folder}/inputs.csv", csv)
}

spec fn csv_of(inputs: [Input]) -> [u8] {
  "feed,date,revision\n".bytes + inputs.flat_map(input => {
    input.source.feed.bytes
      + [',']
      + time.date_text(input.source.date)
      + [',']
      + signed_decimal(input.revision)
      + ['\n']
  })
}

// Waits until a command has ended. Canceling it loses nothing.
pub fn Runner.wait(edit self) { @commands.wait() }

pub fn Runner.next_ending(edit self) -> Ending? {
  // A run is only said to have succeeded once its own folder is on the disk.
  claim if result is some(ending) and ending.outcome is :succeeded {
    any io.sync_tree(synced) returned _ {
      synced.display() == @home.run_folder(ending.run).display()
    }
  }

  // Every ending has been judged by `outcome`.
  claim if result is some(ending) {
    last Runner.outcome(_, run, _) returned outcome
      and run == ending.run
      and outcome == ending.outcome
  }

  while @commands.next() is some(event) {
    :exited(run, ended) = event else continue
    _ = @stopping.swap_remove(run)
    return Ending { run, outcome: @outcome(run, ended) }
  }

  none
}

fn Runner.outcome(self, run: RunId, ended: exec.RunResult) -> Outcome {
  // Only a command that exits with 0 by itself, and leaves nothing running, has a result.
  claim if result is :succeeded { ended.status is :exited(0) and ended.complete }

  match ended.status {
    :exited(0) if ended.complete => @keep_result(run)
    :exited(0) => :failed("it left a process running, which was killed")
    :exited(code) => :failed("it exited with {code}")
    :killed(signal) => :failed("it was killed by signal {signal}")
    :timed_out => :failed("it ran past its timeout")
    :needs_terminal => :failed("it needed a terminal")
    :not_runnable => :failed("its command can't be run")
    :failed(e) => :failed("its command didn't start: {e}")
    :canceled => :interrupted
    :too_large => panic("no output is collected")
  }
}

// A result has to be on the disk before the journal says that it exists.
fn Runner.keep_result(self, run: RunId) -> Outcome {
  io.sync_tree(@home.run_folder(run)) catch e {
    return :failed("its result couldn't be saved: {e.unquoted()}")
  }

  :succeeded
}

// Begins to stop a run. Asking again doesn't signal it again.
pub fn Runner.stop(edit self, run: RunId) {
  if @stopping.add(run) { @commands.stop(run) }
}

pub fn Runner.stop_all(edit self) { @commands.stop_all() }
