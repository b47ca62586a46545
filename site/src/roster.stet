// The people who share this browser, and which of them is chosen.
import json { Json }
import unicode

pub const longest_name = 20
pub const first_viewer_id = 1

pub data Viewer { key id: Int, name: Text }
pub Viewer is Json

pub type NameProblem = blank | too_long | taken

// The oldest viewer is first. An id is never used twice, so a new viewer can't inherit a run from
// one who was removed.
pub type Roster {
  pub readonly viewers: List<Viewer>,
  pub readonly chosen_id: Int,
  pub readonly newest_id: Int,
}
  // Someone is always chosen, so there's always someone.
  claim any viewer in @viewers { viewer.id == @chosen_id }
  claim every viewer in @viewers { viewer.id <= @newest_id }
  // allow(slow-guard): each viewer was typed in by hand, so there are few.
  claim every later in 0..@viewers.size {
    every earlier in 0..later { @viewers[earlier].id < @viewers[later].id }
  }

pub Roster is Json

pub fn Roster.new() -> Roster {
  me = Viewer { id: first_viewer_id, name: "Me" }
  Roster { viewers: [me], chosen_id: me.id, newest_id: me.id }
}

pub fn Roster.has(self, id: Int) -> Bool { @viewers.any(viewer => viewer.id == id) }

pub fn Roster.find(self, id: Int) -> Viewer? { @viewers.first_where(viewer => viewer.id == id) }

pub fn Roster.chosen(self) -> Viewer { @find(@chosen_id) else panic("someone is always chosen") }

// Returns the name to keep. A character is what a reader sees as one, such as an emoji.
fn checked_name(typed: Str, others: [Viewer]) -> Text {
  claim succeeds == is_fit_name(unicode.trim(typed), others)
  claim if succeeds { result == unicode.trim(typed) }

  name = unicode.trim(typed)
  characters = unicode.grapheme_count(name)
  if characters < 1 { fail NameProblem.blank }
  if characters > longest_name { fail NameProblem.too_long }
  if others.any(other => unicode.name_key(other.name) == unicode.name_key(name)) {
    fail NameProblem.taken
  }

  name
}

spec fn is_fit_name(name: Str, others: [Viewer]) -> Bool {
  1 <= unicode.grapheme_count(name) <= 20
    and (every other in others { unicode.name_key(other.name) != unicode.name_key(name) })
}

pub fn Roster.add(edit self, typed: Str) {
  claim succeeds == is_fit_name(unicode.trim(typed), old @viewers)
  claim if fails {
    identical(self, old self)
  } else {
    @viewers == old @viewers + [Viewer { id: @chosen_id, name: unicode.trim(typed) }]
      and @chosen_id > old @newest_id
  }

  name = checked_name(typed, @viewers)
  @newest_id += 1
  @viewers.push(Viewer { id: @newest_id, name })
  @chosen_id = @newest_id
}

pub fn Roster.skip_ids(edit self, count: Size) { @newest_id += count }

// Another tab may have removed the viewer, and then these three change nothing.
pub fn Roster.choose(edit self, id: Int) {
  claim @chosen_id == (if @has(id) { id } else { old @chosen_id })
  claim @viewers == old @viewers and @newest_id == old @newest_id

  if @has(id) { @chosen_id = id }
}

pub fn Roster.rename(edit self, id: Int, typed: Str) {
  claim succeeds
    == is_fit_name(unicode.trim(typed), (old @viewers).filter(viewer => viewer.id != id))
  claim if fails {
    identical(self, old self)
  } else {
    @viewers == (old @viewers).map(viewer => if viewer.id == id {
      Viewer { id, name: unicode.trim(typed) }
    } else {
      viewer
    })
  }

  claim @chosen_id == old @chosen_id and @newest_id == old @newest_id

  name = checked_name(typed, @viewers.filter(viewer => viewer.id != id))
  @viewers = @viewers.map(viewer => if viewer.id == id { Viewer { id, name } } else { viewer })
}

pub fn Roster.remove(edit self, id: Int) {
  // That viewer goes, unless they're the last. If they were chosen, the oldest one left takes over.
  claim if old @viewers.size == 1 {
    @viewers == old @viewers
  } else {
    @viewers == (old @viewers).filter(viewer => viewer.id != id)
  }

  claim @chosen_id == (if old @chosen_id == id { @viewers[0].id } else { old @chosen_id })
  claim @newest_id == old @newest_id

  if @viewers.size == 1 { return }
  @viewers.retain(viewer => viewer.id != id)
  if @chosen_id == id { @chosen_id = @viewers[0].id }
}

// Rebuilds a saved roster from the viewers who could be read, and the ids that own runs. An owner
// whose name was lost gets a stand-in, so that their runs neither vanish nor go to someone else.
pub fn Roster.rebuild(
  readable: [Viewer],
  owner_ids: [Int],
  chosen_id: Int?,
  newest_id: Int,
) -> Roster {
  var viewers = List<Viewer>()
  for id in (readable.map(viewer => viewer.id) + owner_ids).sorted() {
    if viewers.any(viewer => viewer.id >= id) { continue }
    wanted = readable.first_where(viewer => viewer.id == id)?.name
      else (if id == first_viewer_id { "Me" } else { "" })
    viewers.push(Viewer { id, name: name_or_stand_in(wanted, viewers) })
  }

  if viewers.is_empty() { viewers = Roster().viewers }
  var roster = Roster {
    viewers,
    chosen_id: viewers[0].id,
    newest_id: max(newest_id, viewers[viewers.size - 1].id),
  }

  if chosen_id is some(id) { roster.choose(id) }
  roster
}

fn name_or_stand_in(wanted: Str, others: [Viewer]) -> Text {
  claim is_fit_name(result, others)

  var candidate: Text = wanted, number = others.size
  loop {
    return checked_name(candidate, others) catch _ {
      number += 1
      candidate = "Viewer {number}"
      continue
    }
  }
}
