// Helpers that look at the daemon's folder, and change it behind the daemon's back.
import file_details
import io
import server/scenarios { kill, start_command }

with scenarios

// The files below a folder, by their paths within it.
pub type Backup = Map<Text, List<u8>>

pub fn back_up(folder: Str) -> Backup {
  scenarios.main_host().edit_disk((edit disk) => {
    var files = Backup()
    for path, contents in disk.files {
      if path.strip_prefix("bank/{folder}/") is some(name) { files[name] = contents }
    }

    files
  })
}

pub fn stop_and_back_up() -> Backup {
  kill()
  back_up("journal")
}

// An empty backup leaves no journal/ at all.
pub fn restore_journal(backup: Backup) {
  scenarios.main_host().run_function(() => {
    io.remove_tree("bank/journal")
    for name, contents in backup {
      io.make_folders("bank/journal")
      io.save("bank/journal/{name}", contents)
    }
  })
}

// Starts a daemon that has to exit with 1 and leave runs/ alone, and returns what it said.
pub fn refusal_to_start() -> Text {
  before = back_up("runs")
  process = start_command("bank serve")
  expect process.wait_for_exit(10s) == 1
  expect back_up("runs") == before and not before.is_empty()
  process.stderr()
}

// Lists a folder in runs/.
pub fn names_in(folder: Str) -> List<Text> {
  scenarios.main_host().run_function(() => io.Folder.open_to_read("bank/runs").list_names(folder))
}

pub fn delete(path: Path) {
  scenarios.main_host().run_function(() => io.remove_tree(path))
}

pub fn make_link(path: Path, target: Path) {
  scenarios.main_host().run_function(() => file_details.make_symlink(target, path))
}

pub fn set_mode(path: Path, mode: Int) {
  scenarios.main_host().run_function(() => file_details.chmod(path, mode))
}

// Moves a name in runs/ to the same place in aside/, if it's there.
pub fn move_aside(name: Str) {
  scenarios.main_host().run_function(() => {
    bank = io.Folder.open_to_edit("bank")
    if not bank.exists("runs/{name}") { return }
    bank.make_folders("aside/{name.cut_last('/').0}")
    bank.rename_new("runs/{name}", "aside/{name}")
  })
}
