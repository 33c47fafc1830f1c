// What the server saves. That's only a count for each bias, so it doesn't grow with the years and
// says nothing about any one visitor.
import server/saved_state
import server/store
import ./gallery { Gallery }
import ./lengths { Bias }

data Tally { visitors: Size }

pub type State { tallies: store.Table<Bias, Tally> = store.Table() }
pub State is store.Tables

pub const database = saved_state.Database<State>.new()

pub State is saved_state.Stored {
  fn rules(_before: State, _after: State, edit _tx: saved_state.Tx) {}
}

pub fn State.gallery(self) -> Gallery {
  var gallery = Gallery.new()
  for row in @tallies.all() { gallery.set_count(row.key(), row.value().visitors) }
  gallery
}
