import cli
import io
import ./commands
import ./page { PageNumber }
import ./replay

// Drives a page store that opens before its recovery ends.
type Command =
  | replay(folder: cli.File, replay.Plan)     // replay made-up traffic with kills, in a new store
  | status(folder: cli.File)                  // count the pages that are behind, and repair none
  | show(folder: cli.File, room: PageNumber)  // print a room's answers, repairing just its page
  | recover(folder: cli.File)                 // repair every page that's behind

Command is cli.Cli

fn run(command: Command) {
  match command {
    :replay(folder, plan) => replay.run(folder.path(), plan)
    :status(folder) => commands.status(folder.path())
    :show(folder, room) => commands.show(folder.path(), room)
    :recover(folder) => commands.recover(folder.path())
  }
}

fn main() -> u8 {
  command = cli.read<Command>("pagestore") catch e { return cli.report(e) }
  run(command) catch e { return io.report(1, "pagestore: {e}") }
  0
}
