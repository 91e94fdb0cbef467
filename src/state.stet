// The stored data.
import server/saved_state
import server/store
import ./blocks { Blocks }
import ./refusal { Refusal }
import ./symbols { Symbol }

pub type State { blocks: Blocks = Blocks() }

pub State is store.Tables

pub State is saved_state.Stored {
  fn rules(_before: State, _after: State, edit _tx: saved_state.Tx) {}
}

pub const database = saved_state.Database<State>.new()

pub fn State.view(self) -> List<Symbol> { @blocks.joined() }

pub fn State.insert(edit self, at: Size, text: Str) {
  if at > @view().size { fail Refusal.out_of_range }
  @blocks.replace(at, at, text.char_list().map(letter => Symbol.letter(letter)))
}
