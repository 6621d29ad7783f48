// periods FOLDER serve runs the daemon, and recover mends its journal while it's stopped. Every
// other command asks it something.
must only panic explicitly

import cli
import io
import sockets
import system
import tasks
import time { Date }
import ./control
import ./daemon
import ./home { Home }
import ./journal { Journal }
import ./periods { Job, Period }
import ./protocol { Announce, Keep, Prune, Request, Restate, Status, Submit, Withdraw }
import ./pruning
import ./recovery
import ./revisions { Revision }
import ./scheduler { Scheduler }
import ./startup
import ./submitting

// No event reaches the journal without meeting the scheduler's rules.
claim never uses Journal.commit except [scheduler.record]

// Only the scheduler and recovery record events.
claim never uses scheduler.record except [
  Scheduler.resume,
  Scheduler.start_next,
  Scheduler.finish,
  Scheduler.rerun,
  Scheduler.revise,
  Scheduler.submit,
  Scheduler.restate_all,
  Scheduler.keep_all,
  recovery.restore_submission,
]

// No journal is used without being compared with runs/, and no submission goes unmarked there.
claim never uses Journal.open except [startup.open_journal, recovery.recover]
claim never uses Scheduler.submit except [submitting.submit]
claim never uses recovery.restore_submission except [recovery.recover]

// Folders are only deleted by prune, and only as the folders of the runs that it chose.
claim never uses io.remove_tree
claim never uses io.Folder.remove_tree except [pruning.delete_folder]
claim never uses pruning.delete_folder except [pruning.prune]

// Runs reports for business periods once their inputs are complete.
data Options { folder: cli.File, command: Command }

type Command =
  | serve(ServeOptions)  // run the daemon
  | recover  // give an older journal the submissions that are marked in runs/
  | announce(feed: Text, date: Date, revision: Revision)  // say that a feed's figures have arrived
  | withdraw(feed: Text, date: Date, wrong: Revision, right: Revision)  // take back a revision
  | status(report: Text?, StatusOptions)  // list what each unfinished report lacks
  | show(report: Text, period: Period)  // list a period's runs, submissions and decisions
  | rerun(report: Text, period: Period)  // run a failed or current report again
  | submit(report: Text, period: Period, run: Int)  // mark a current result as submitted
  | restate(report: Text, period: Period, SpanOptions)  // open an amendment to a submitted period
  | keep(report: Text, period: Period, reason: Text, SpanOptions)  // let a submission stand
  | prune(report: Text, date: Date)  // delete old runs' folders, for periods that end before DATE
  | reload  // read reports.json and holidays.txt again

data ServeOptions {
  jobs: JobCount = 2,  // how many reports to run at once
}

type JobCount = Int where it >= 1

data StatusOptions {
  since: Date?,  // leave out the periods that ended before this date
}

data SpanOptions {
  through: Period?,  // act on each stale period from PERIOD to this one
}

Options is cli.Cli { folder as "FOLDER", command as "COMMAND" }
ServeOptions is cli.Cli { jobs as "-j --jobs" }
StatusOptions is cli.Cli { since as "--since DATE" }
SpanOptions is cli.Cli { through as "--through LAST" }

// A wrong command line exits with 2.
const exit_failed: u8 = 1
const exit_no_answer: u8 = 3

const answer_timeout = 5m

fn run_daemon(home: Home, jobs: Int) -> u8 {
  sockets.receive_signals([:term, :int], signals => daemon.serve(home, jobs, signals)) catch e {
    return io.report(exit_failed, "periods: {e}")
  }

  0
}

fn run_recovery(home: Home) -> u8 {
  recovery.recover(home) catch e { return io.report(exit_failed, "periods: {e}") }
  0
}

// A refusal is printed on one line, since it may quote a name that has a line break. The reply
// doesn't say if it's a list instead, so a command that expects one passes `refusal_is_list`.
fn ask(home: Home, request: Request, refusal_is_list: Bool = false) -> u8 {
  reply = tasks.limit_waits(answer_timeout, () => control.ask(home.socket(), request)) catch e {
    return io.report(exit_no_answer, "periods: no answer from the daemon: {e}")
  }

  match reply {
    :refused(reason) => {
      lines: List<Str> = if refusal_is_list { reason.lines() } else { [reason] }
      for line in lines { Log.line("periods: {system.unquoted_line(line)}") }
      exit_failed
    }
    :done(text) => {
      for line in text.lines() { Console.print(line) }
      0
    }
  }
}

// It's pub so that the tests in scenes/ can run it.
pub fn main() -> u8 {
  options = cli.read<Options>("periods") catch e { return cli.report(e) }
  home = Home.new(options.folder.path())
  match options.command {
    :serve(ServeOptions { jobs }) => run_daemon(home, jobs)
    :recover => run_recovery(home)
    :announce(feed, date, revision) => ask(home, :announce(Announce { feed, date, revision }))
    :withdraw(feed, date, wrong, right) =>
      ask(home, :withdraw(Withdraw { feed, date, wrong, right }))
    :status(report, StatusOptions { since }) => ask(home, :status(Status { report, since }))
    :show(report, period) => ask(home, :show(Job { report, period }))
    :rerun(report, period) => ask(home, :rerun(Job { report, period }))
    :submit(report, period, run) => ask(home, :submit(Submit { report, period, run }))
    :restate(report, period, SpanOptions { through }) =>
      ask(home, :restate(Restate { report, period, through }))
    :keep(report, period, reason, SpanOptions { through }) =>
      ask(home, :keep(Keep { report, period, reason, through }))
    :prune(report, before) => ask(home, :prune(Prune { report, before }), refusal_is_list: true)
    :reload => ask(home, :reload)
  }
}
