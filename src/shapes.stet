// The shapes of JSON that the routes of more than one file use.
import json { Json }
import ./batch { Reading }
import ./endurance { Kilonewtons }
import ./schedule { Stage }
import ./state { Note }

pub type Tension = Kilonewtons where -100_000 <= it <= 100_000

// A reading is shown in the form that its gauge sent.
pub data ReadingJson is Json { at: Moment, kn: Tension }

pub fn ReadingJson.new(reading: Reading) -> ReadingJson {
  ReadingJson { at: reading.at, kn: Kilonewtons.units(reading.load) }
}

pub data NoteJson is Json { reason: Text, by: Text, at: Moment }

pub fn NoteJson.new(note: Note) -> NoteJson {
  NoteJson { reason: note.reason, by: note.by, at: note.at }
}

pub data StageJson { name: Text, starts_at: Moment, ends_at: Moment? }
pub StageJson is Json { writes_null = true }

pub fn StageJson.new(stage: Stage) -> StageJson {
  StageJson { name: stage.name, starts_at: stage.starts_at, ends_at: stage.ends_at }
}
