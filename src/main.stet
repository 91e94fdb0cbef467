// TOKENS=name:token,… redactions --listen HOST:PORT --clearances FILE [--data DIR]
//   [--stewards NAME,…]
//
// A server for editing one report together, with different passages hidden from each person.
// README.md describes its protocol.
import cli
import net
import settings
import system
import tasks
import server/config
import server/listener
import server/rules
import server/saved_state
import ./privacy
import ./label_names { ClearancesFile }
import ./seats { Seating, Seats }
import ./state { database }
import ./talk

data Options is cli.Cli {
  listen: net.Address,   // where clients connect
  clearances: cli.File,  // a JSON object with the list of labels that each person may see
  data: cli.File?,       // the folder that holds the report (data by default)
  stewards: Text?,       // who may grant and revoke the labels that they have, as in ann,cy
}

// An edit saves again all the hidden text that it spans, so refusing a large one would tell its
// writer how long that text is.
const store_options: saved_state.Options = saved_state.Options { max_change_bytes: system.no_limit }

fn read_clearances(path: Path, tokens: config.Tokens) -> ClearancesFile {
  file = settings.json_file<ClearancesFile>(path)
  for name in tokens.names() {
    if not file.has(name) {
      fail settings.invalid("--clearances", "doesn't list {name}, who has a token")
    }
  }

  file
}

fn read_stewards(option: Text?, file: ClearancesFile) -> List<Text> {
  given = option else return []
  stewards = given.split(',').map(name => "{name}")
  for name in stewards {
    if not file.has(name) {
      fail settings.invalid("--stewards", "names {name}, who isn't in the clearances file")
    }
  }

  stewards
}

// The clearances file only takes effect once the server is listening, and before it accepts anyone.
// A start that fails sooner may have had the wrong file, which would undo what stewards have done.
fn on_listening(address: net.Address, port: Int, file: ClearancesFile) {
  database.change(rules.no_caller(), (state, tx) => state.enroll(file, tx.now)) catch e {
    Log.line("{e}")
    tasks.quit(e.exit_code())
  }

  Console.line("listening on {address.line_with_port(port)}")
}

fn serve(address: net.Address, tokens: config.Tokens, file: ClearancesFile, stewards: [Text]) {
  has_listened = listener.serve(
    address.host,
    address.port,
    talk.options,
    port => on_listening(address, port, file),
    connection => talk.handle_connection(edit connection, tokens, stewards),
    talk.send_goodbye,
  )
  if not has_listened { tasks.quit(1) }
}

// The exit code is 2 for a bad setting, 3 if the data is in use, 4 if it's damaged, and 1 for any
// other failure.
fn main() {
  // **Rule 14.** Nothing else applies the clearances file.
  claim never uses state.State.enroll except [on_listening]

  system.private_file_modes()  // so that this machine's other users can't read the report
  options = cli.read<Options>("redactions")
  tokens = config.tokens_from_env("TOKENS")
  file = read_clearances(options.clearances.path(), tokens)
  stewards = read_stewards(options.stewards, file)
  data: Path = options.data?.path() else "data"
  with saved_state.Store = database.open_in(data, store_options), Seats = Seating() {
    database.upkeep().run(() => serve(options.listen, tokens, file, stewards))
  }
}
