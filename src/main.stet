import cli
import io
import ./checkpoint
import ./commands
import ./output
import ./page { PageNumber }
import ./page_file { PageCount }
import ./replay
import ./serve
import ./store
import ./wal

// The store's claims about these calls cover every one that the program makes.
claim never uses files except [
  store.create,
  store.open,
  store.Store.stop_if_moved,
  store.Store.peek,
  store.Store.read,
  store.Store.commit,
  store.Store.checkpoint,
  page_file.PageFile.check_label,
]

claim never uses io.remove except [wal.Wal.release_before]
claim never uses io.File.write_at except [page_file.PageFile.write, wal.Wal.append]
claim never uses wal.Wal.release_before except [store.Store.checkpoint]
claim never uses checkpoint.save except [store.Store.checkpoint, store.create]
claim never uses page_file.PageFile.write except [store.Store.write]
claim never uses store.Store.write except [store.Store.read, store.Store.commit]
claim never uses wal.Wal.append except [store.Store.commit]

// Output that can't be written is a failure, which `Console.print` would turn into exit status 101.
claim never uses Console except [io.write_stdout, cli.read, cli.report]

// Drives a page store that opens before its recovery ends.
type Command =
  | create(folder: cli.File, rooms: PageCount)  // make a store of blank rooms
  | serve(folder: cli.File)                     // answer the requests on standard input
  | replay(folder: cli.File, replay.Plan)       // replay made-up traffic with kills, in a new store
  | status(folder: cli.File)                    // count the pages that are behind, and repair none
  | show(folder: cli.File, room: PageNumber)    // print a room's answers, repairing just its page
  | recover(folder: cli.File)                   // repair every page that's behind

Command is cli.Cli

// No file can be named below a Path that ends in "/.", but one that ends in "/./" is fine.
fn path_of(folder: cli.File) -> Path {
  if folder.text().ends_with("/.") { "{folder.setting()}/" } else { folder.path() }
}

fn run() {
  command = cli.read<Command>("pagestore", prints_help: false) catch e {
    if e.reason != :help { fail e }
    for line in e.help { output.print("{line}") }
    return
  }

  match command {
    :create(folder, rooms) => commands.create(path_of(folder), rooms)
    :serve(folder) => serve.run(path_of(folder))
    :replay(folder, plan) => replay.run(path_of(folder), plan)
    :status(folder) => commands.status(path_of(folder))
    :show(folder, room) => commands.show(path_of(folder), room)
    :recover(folder) => commands.recover(path_of(folder))
  }
}

fn main() -> u8 {
  run() catch e {
    if e is cli.Error(wrong) { return cli.report(wrong) }
    return io.report(1, "pagestore: {e}")
  }

  0
}
