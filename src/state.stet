// What the server saves. That's only a count for each bias, in the gallery and in each open group,
// so it doesn't grow with the years and doesn't say who any visitor was.
import error
import server/rules
import server/saved_state
import server/store
import ./gallery { Comparison, Gallery }
import ./group { Group, Membership, Name }
import ./lengths { Bias }
import ./refusal { Refusal }
import ./visit { Measurement }

const max_groups = 100

data Tally { visitors: Size }

pub type State {
  tallies: store.Table<Bias, Tally> = store.Table(),
  groups: store.Table<Name, Group> = store.Table(),  // Just those that are open.
  last_serial: Int = 0,
}

pub State is store.Tables

pub const database = saved_state.Database<State>.new()

pub State is saved_state.Stored {
  // This runs after every change, and nothing is saved if a rule is broken.
  fn rules(before: State, after: State, edit tx: saved_state.Tx) {
    nobody_is_lost = after.tallies.all_changes(
      before.tallies,
      (_, was, now) => (now?.visitors else 0) >= (was?.visitors else 0),
    )
    kept_nobody_is_lost = tx.keeps_rule("no visitor leaves the gallery", nobody_is_lost)
    proved require kept_nobody_is_lost

    added = after.tallies.total_change(before.tallies, tally => tally.visitors)
    kept_one_at_most = tx.keeps_rule("a change counts one visitor at most", added <= 1)
    proved require kept_one_at_most
  }
}

pub fn State.gallery(self) -> Gallery {
  claim every bias: Bias { result.visitors_at(bias) == @visitors_at(bias) }

  var gallery = Gallery.new()
  for row in @tallies.all() { gallery.set_count(row.key(), row.value().visitors) }
  gallery
}

fn State.visitors_at(self, bias: Bias) -> Size { @tallies.get(bias)?.visitors else 0 }

fn State.add_visitor(edit self, bias: Bias) {
  claim @visitors_at(bias) == (old self).visitors_at(bias) + 1
  claim every other: Bias {
    if other != bias { @visitors_at(other) == (old self).visitors_at(other) }
  }

  @tallies.put(bias, Tally { visitors: @visitors_at(bias) + 1 })
}

// Whether a visitor is now in the gallery. A save that fails may still have reached the disk.
pub type Counted = yes | no | unknown

// Where a bias stands among everyone, and among the visitor's own group if that's still open.
pub data Standing { earlier: Comparison, peers: Peers? }
pub data Peers { group: Name, earlier: Comparison }

fn State.standing(self, bias: Bias, membership: Membership?) -> Standing {
  Standing { earlier: @gallery().compare(bias), peers: @peers(bias, membership) }
}

fn State.peers(self, bias: Bias, membership: Membership?) -> Peers? {
  member = try membership
  Peers { group: member.name, earlier: (try @group_of(member)).members.compare(bias) }
}

pub data Entry { standing: Standing, counted: Counted }

// Compares a visitor with the earlier ones and adds them, to the gallery and to their group, in one
// change. If that can't be saved, they still get a comparison. It isn't tried again, since that
// could count them twice.
pub fn enter_gallery(measurement: Measurement, membership: Membership?) -> Entry {
  claim saved_state.Database.change.calls.size == 1

  // The visitor is told "yes" just when the change was saved, and then gets its comparison.
  claim every saved_state.Database<State>.change<Standing>(_, _) returned standing {
    result == Entry { standing, counted: :yes }
  }

  claim (result.counted is :yes) == (saved_state.Database.change returned _)

  // Otherwise they're compared with a state that was read before the change, so can't include them.
  claim before saved_state.Database.state(_) { saved_state.Database.change never called }
  claim result.counted is :yes or any saved_state.Database<State>.state(_) returned saved {
    result.standing == saved.standing(measurement.bias, membership)
  }

  on_arrival = database.state()
  standing = database.change(rules.no_caller(), (state, _) => {
    // The change adds one visitor, at the bias that was measured, and touches no other count.
    claim every bias: Bias {
      state.visitors_at(bias) == (old state).visitors_at(bias) + Int(bias == measurement.bias)
    }

    // They're compared with the gallery and the group as they were, so not with themselves.
    claim result == (old state).standing(measurement.bias, membership)

    compared = state.standing(measurement.bias, membership)
    state.add_visitor(measurement.bias)
    if membership is some(member) { state.add_member(member, measurement.bias) }
    compared
  }) catch e {
    Log.line("can't save a visitor's result: {e}")
    counted: Counted = if e.had_no_effect() { :no } else { :unknown }
    return Entry { standing: on_arrival.standing(measurement.bias, membership), counted }
  }

  Entry { standing, counted: :yes }
}

// ## Groups

pub fn State.group(self, name: Name) -> Group { @groups.get(name) else fail Refusal.no_group }

// In byte order of names.
pub fn State.open_groups(self) -> List<(Name, Group)> { @groups.all().to_list() }

// Joining saves nothing, since a visitor is only counted at their reveal.
pub fn State.join(self, name: Name) -> Membership {
  Membership { name, serial: @group(name).serial }
}

// This is none once the member's group has been closed, even if another has taken its name.
fn State.group_of(self, member: Membership) -> Group? {
  group = try @groups.get(member.name)
  if group.serial == member.serial { group } else { none }
}

fn State.add_member(edit self, member: Membership, bias: Bias) {
  var group = @group_of(member) else return
  group.members.add_visitor(bias)
  @groups.put(member.name, group)
}

fn State.open(edit self, name: Name) {
  if @groups.has(name) { fail Refusal.group_exists }
  if @groups.size() >= max_groups { fail Refusal.too_many_groups }

  @last_serial += 1
  @groups.insert(name, Group { serial: @last_serial, members: Gallery.new() })
}

fn State.close(edit self, name: Name) {
  if not @groups.has(name) { fail Refusal.no_group }
  @groups.remove(name)
}

// How a change to a group ended, if it wasn't refused.
pub type Saved = yes | unknown

pub fn open_group(name: Name) -> Saved {
  database.change(rules.no_caller(), (state, _) => state.open(name)) catch error.Error(e) {
    return failed_save(name, e)
  }

  :yes
}

pub fn close_group(name: Name) -> Saved {
  database.change(rules.no_caller(), (state, _) => state.close(name)) catch error.Error(e) {
    return failed_save(name, e)
  }

  :yes
}

fn failed_save(name: Name, e: error.Error) -> Saved {
  Log.line("can't save a change to the group {name}: {e}")
  if e.had_no_effect() { fail Refusal.not_saved }
  :unknown
}
