// illusion --listen HOST:PORT [--data DIR]
//
// Runs museum kiosks through a measurement of the Müller-Lyer illusion. README.md has the protocol.
import cli
import cores
import net
import system
import tasks
import server/listener
import server/mailbox
import server/saved_state
import ./kiosk { Kiosk }
import ./requests
import ./stalls
import ./state { commit_closing, commit_opening, commit_visitor, database }
import ./store_client { ask_to_close, ask_to_count, ask_to_open }
import ./store_link { Changes, Latest, Snapshot }
import ./store_thread
import ./talk

// Only REVEAL, OPEN and CLOSE ask for a change, and the store makes no change but one that's asked
// for.
claim never uses mailbox.call except [ask_to_count, ask_to_open, ask_to_close]
claim never uses saved_state.Database.change except [commit_visitor, commit_opening, commit_closing]
claim never uses saved_state.Database.write
claim never uses commit_visitor except [store_thread.make_changes]
claim never uses commit_opening except [store_thread.make_changes]
claim never uses commit_closing except [store_thread.make_changes]

// What the kiosks read only ever comes from the store.
claim never uses Latest.set except [store_thread.publish]

// Between requests, nothing can start, answer or finish a visit, count a visitor, or open or close
// a group. The claims on `respond` say when a request does.
claim never uses ask_to_count except [requests.respond]
claim never uses ask_to_open except [requests.respond]
claim never uses ask_to_close except [requests.respond]
claim never uses Kiosk.start except [requests.respond]
claim never uses Kiosk.answer except [requests.respond]
claim never uses Kiosk.finish except [requests.respond]

data Options is cli.Cli {
  listen: net.Address,  // where kiosks connect
  data: cli.File?,      // the folder that holds the gallery's statistics (data by default)
}

fn serve(address: net.Address) {
  has_listened = listener.serve(
    address.host,
    address.port,
    talk.options,
    port => Console.line("listening on {address.line_with_port(port)}"),
    connection => talk.handle_connection(edit connection),
    talk.send_goodbye,
  )
  if not has_listened { tasks.quit(1) }
}

// The exit code is 2 for a bad option, 3 if the data is in use, 4 if it's damaged, and 1 for any
// other failure.
fn main() {
  system.private_file_modes()
  options = cli.read<Options>("illusion")
  folder: Path = options.data?.path() else "data"
  with saved_state.Store = database.open_in(folder) {
    with Changes = mailbox.new(),
        Latest = Snapshot(database.state()),
        stalls.Stalls = stalls.Watch(Clock.monotonic()) {
      // The store and its upkeep have main's thread, and the kiosks have a second, even on one CPU.
      database.upkeep().run(() => cores.each(2, core => {
        if core == 0 { return store_thread.run() }
        serve(options.listen)
        Changes.close()
      }))
    }
  }
}
