import cli
import io
import ./replay

// Drives a page store that opens before its recovery ends.
type Command =
  | replay(folder: cli.File, replay.Plan)  // replay made-up traffic with kills, in a new store

Command is cli.Cli

fn run(command: Command) {
  match command {
    :replay(folder, plan) => replay.run(folder.path(), plan)
  }
}

fn main() -> u8 {
  command = cli.read<Command>("pagestore") catch e { return cli.report(e) }
  run(command) catch e { return io.report(1, "pagestore: {e}") }
  0
}
