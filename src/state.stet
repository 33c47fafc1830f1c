// What the server saves. That's only a count for each bias, in the gallery and in each open group,
// so it doesn't grow with the years and doesn't say who any visitor was.
import server/rules
import server/saved_state
import server/store
import ./gallery { Gallery }
import ./group { Group, Membership, Name }
import ./lengths { Bias }
import ./receipt { Peers, Standing }
import ./refusal { Refusal }
import ./visit { Measurement }

const max_groups = 100

data Tally { visitors: Size }

// The gallery and a group both count visitors by bias, but are saved in different shapes, which
// have to stay so that existing data opens. The gallery came first, with a row for each bias, so
// counting a visitor writes one small row, and `rules` checks just the rows that changed. A group
// is a single row that holds a whole Gallery, so that opening or closing it adds or removes just
// that row.
pub type State {
  tallies: store.Table<Bias, Tally> = store.Table(),
  groups: store.Table<Name, Group> = store.Table(),  // Just those that are open.
  last_serial: Int = 0,
}

pub State is store.Tables

pub const database = saved_state.Database<State>.new()

pub State is saved_state.Stored {
  // This runs after every change, and nothing is saved if a rule is broken.
  fn rules(before: State, after: State, edit tx: saved_state.Tx) {
    nobody_is_lost = after.tallies.all_changes(
      before.tallies,
      (_, was, now) => (now?.visitors else 0) >= (was?.visitors else 0),
    )
    kept_nobody_is_lost = tx.keeps_rule("no visitor leaves the gallery", nobody_is_lost)
    proved require kept_nobody_is_lost

    added = after.tallies.total_change(before.tallies, tally => tally.visitors)
    kept_one_at_most = tx.keeps_rule("a change counts one visitor at most", added <= 1)
    proved require kept_one_at_most

    // This is what keeps one class's visitor out of the next class to take its name.
    serials_are_new = after.last_serial >= before.last_serial
      and after.groups.all_changes(before.groups, (_, was, now) => match (was, now) {
        (none, some(opened)) => before.last_serial < opened.serial <= after.last_serial
        (some(earlier), some(later)) => later.serial == earlier.serial
        (_, none) => true
      })

    kept_serials_are_new = tx.keeps_rule("a serial is never used again", serials_are_new)
    proved require kept_serials_are_new
  }
}

pub fn State.gallery(self) -> Gallery {
  claim every bias: Bias { result.visitors_at(bias) == @visitors_at(bias) }

  var gallery = Gallery.new()
  for row in @tallies.all() { gallery.set_count(row.key(), row.value().visitors) }
  gallery
}

fn State.visitors_at(self, bias: Bias) -> Size { @tallies.get(bias)?.visitors else 0 }

fn State.add_visitor(edit self, bias: Bias) {
  claim @visitors_at(bias) == (old self).visitors_at(bias) + 1
  claim every other: Bias {
    if other != bias { @visitors_at(other) == (old self).visitors_at(other) }
  }

  @tallies.put(bias, Tally { visitors: @visitors_at(bias) + 1 })
}

pub fn State.standing(self, bias: Bias, membership: Membership?) -> Standing {
  claim result.earlier == @gallery().compare(bias) and result.peers == @peers(bias, membership)

  Standing { earlier: @gallery().compare(bias), peers: @peers(bias, membership) }
}

fn State.peers(self, bias: Bias, membership: Membership?) -> Peers? {
  // There are peers just when the very group that the visitor started in is open.
  claim if membership is some(member)
      and @groups.row(member.name) is some(group)
      and group.serial == member.serial {
    result is some(found)
      and found.group == member.name
      and found.earlier == group.members.compare(bias)
  } else {
    result is none
  }

  member = try membership
  Peers { group: member.name, earlier: (try @group_of(member)).members.compare(bias) }
}

// ## Groups

pub spec fn State.is_open(self, name: Name) -> Bool { @groups.row(name) is not none }

pub fn State.group(self, name: Name) -> Group {
  claim if @is_open(name) {
    succeeds and @groups.row(name) == result
  } else {
    fails Refusal.no_group
  }

  @groups.get(name) else fail Refusal.no_group
}

// In byte order of names.
pub fn State.open_groups(self) -> List<(Name, Group)> { @groups.all().to_list() }

// Joining saves nothing, since a visitor is only counted at their reveal.
pub fn State.join(self, name: Name) -> Membership {
  claim if succeeds {
    result.name == name and @groups.row(name)?.serial == result.serial
  }

  Membership { name, serial: @group(name).serial }
}

// This is none once the member's group has been closed, even if another has taken its name.
fn State.group_of(self, member: Membership) -> Group? {
  group = try @groups.get(member.name)
  if group.serial == member.serial { group } else { none }
}

fn State.add_member(edit self, member: Membership, bias: Bias) {
  var group = @group_of(member) else return
  group.members.add_visitor(bias)
  @groups.put(member.name, group)
}

fn State.add_group(edit self, name: Name) {
  claim if (old self).is_open(name) {
    fails Refusal.group_exists
  } else if (old self).groups.size() >= 100 {
    fails Refusal.too_many_groups
  } else {
    succeeds
  }

  if @groups.has(name) { fail Refusal.group_exists }
  if @groups.size() >= max_groups { fail Refusal.too_many_groups }

  @last_serial += 1
  @groups.insert(name, Group { serial: @last_serial, members: Gallery.new() })
}

fn State.remove_group(edit self, name: Name) {
  claim if (old self).is_open(name) { succeeds } else { fails Refusal.no_group }

  if not @groups.has(name) { fail Refusal.no_group }
  @groups.remove(name)
}

// ## Commits
// These run only on the store's thread. Each makes one change, and returns once that's on disk.

// Compares a visitor with the earlier ones and adds them, to the gallery and to their group, in one
// change.
pub fn commit_visitor(measurement: Measurement, membership: Membership?) -> Standing {
  claim saved_state.Database.change.calls.size == 1
  claim succeeds == (saved_state.Database.change returned _)
  claim every saved_state.Database<State>.change<Standing>(_, _) returned standing {
    succeeds and result == standing
  }

  database.change(rules.no_caller(), (state, _) => {
    // The change adds one visitor, at the bias that was measured, and touches no other count.
    claim every bias: Bias {
      state.visitors_at(bias) == (old state).visitors_at(bias) + Int(bias == measurement.bias)
    }

    // It adds them at that same bias to the very group that they started in, if that's open, and
    // changes no other group.
    claim every name: Name {
      if (old state).groups.row(name) is some(was)
          and membership is some(member)
          and member.name == name
          and member.serial == was.serial {
        state.groups.row(name) is some(now) and every bias: Bias {
          now.members.visitors_at(bias)
            == was.members.visitors_at(bias) + Int(bias == measurement.bias)
        }
      } else {
        state.groups.row(name) == (old state).groups.row(name)
      }
    }

    // They're compared with the gallery and the group as they were, so not with themselves.
    claim result == (old state).standing(measurement.bias, membership)

    compared = state.standing(measurement.bias, membership)
    state.add_visitor(measurement.bias)
    if membership is some(member) { state.add_member(member, measurement.bias) }
    compared
  })
}

// Whether the gallery, and every group but this one, are as they were.
spec fn State.differs_only_in(self, before: State, name: Name) -> Bool {
  identical(@tallies, before.tallies) and every other: Name {
    other == name or @groups.row(other) == before.groups.row(other)
  }
}

pub fn commit_opening(name: Name) {
  claim saved_state.Database.change.calls.size == 1
  claim succeeds == (saved_state.Database.change returned _)

  database.change(rules.no_caller(), (state, _) => {
    claim state.differs_only_in(old state, name)
    claim succeeds == (not (old state).is_open(name) and (old state).groups.size() < 100)

    // The group is new, and starts with nobody in it.
    claim if succeeds {
      not (old state).is_open(name)
        and state.groups.row(name) is some(group)
        and every bias: Bias { group.members.visitors_at(bias) == 0 }
    }

    state.add_group(name)
  })
}

pub fn commit_closing(name: Name) {
  claim saved_state.Database.change.calls.size == 1
  claim succeeds == (saved_state.Database.change returned _)

  database.change(rules.no_caller(), (state, _) => {
    claim state.differs_only_in(old state, name) and not state.is_open(name)
    claim succeeds == (old state).is_open(name)

    state.remove_group(name)
  })
}
