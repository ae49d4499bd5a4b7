// The stages of replacement work on one bridge.
import server/store
import ./name { Name }

pub const max_stages = 500

// A stage with no end is still under way.
pub data Stage { name: Name, starts_at: Moment, ends_at: Moment? }

pub type Schedule { pub readonly stages: List<Stage> = [] }
  // The stages are in order and never overlap, so no wear is charged to two.
  // allow(slow-guard): there are at most max_stages, and they're only read at startup.
  claim every late in 0..@stages.size {
    every early in 0..late { @stages[early].ends_by(@stages[late].starts_at) }
  }
  claim every stage in @stages { not stage.ends_by(stage.starts_at) }

pub Schedule is store.Row

pub type Refusal = ends_too_soon | overlaps | too_many

pub fn Schedule.new() -> Schedule { Schedule {} }

fn Stage.ends_by(self, time: Moment) -> Bool { @ends_at is some(end) and end <= time }

pub fn Schedule.find(self, name: Str) -> Stage? { @stages.first_where(stage => stage.name == name) }

pub fn Schedule.all_but(self, name: Str) -> List<Stage> {
  @stages.filter(stage => stage.name != name)
}

// Adds the stage, in place of any that has its name.
pub fn Schedule.put(edit self, stage: Stage) {
  claim if fails { @stages == old @stages } else { @stages.has(stage) }
  claim every other in old @stages { other.name == stage.name or @stages.has(other) }
  claim @all_but(stage.name) == (old self).all_but(stage.name)

  if stage.ends_by(stage.starts_at) { fail Refusal.ends_too_soon }
  var others = copy self
  _ = others.remove(stage.name)
  if others.stages.size >= max_stages { fail Refusal.too_many }

  at = others.stages.find_where(other => not other.ends_by(stage.starts_at)) else others.stages.size
  if others.stages.get(at) is some(next) and not stage.ends_by(next.starts_at) {
    fail Refusal.overlaps
  }

  others.stages.insert(at, stage)
  self = others
}

// Returns false if no stage has that name.
pub fn Schedule.remove(edit self, name: Str) -> Bool {
  claim result == (old @stages).any(stage => stage.name == name)
  claim @stages.size == (old @stages).size - if result { 1 } else { 0 }
  claim every other in old @stages { other.name == name or @stages.has(other) }
  claim @all_but(name) == (old self).all_but(name)

  at = @stages.find_where(stage => stage.name == name) else return false
  _ = @stages.remove(at)
  true
}
