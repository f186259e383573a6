// Today's layout of a save. Leaders aren't listed, so tests read them from here.
import bytes { Bytes }
import remembered_picks { Picks }

// This can only be read when there's nothing to undo.
pub data Save is Bytes {
  half_life: Duration,
  pick_points: Int,
  lead_margin: Int,
  memories: SavedMemories,
  leaders: SavedLeaders,
  last_pick: Int?,
}

pub data SavedMemories { limit: Int, all: List<SavedMemory> }
pub data SavedMemory { item: Text, prompt: SavedPrompt, picks: SavedCount, spelling: Text? }
pub data SavedCount { weight: Int, period: Int, past: SavedPast?, ceiling: Int }
pub data SavedPast { weight: Int, period: Int, peak: Int, first_period: Int }
pub data SavedLeaders { limit: Int, all: List<SavedLeader> }
pub data SavedLeader { prompt: SavedPrompt, item: Text, behind_since: Moment? }
pub data SavedPrompt { query: Text, context: Text }

pub fn Save.of(picks: Picks) -> Save {
  bytes.try_decode<Save>(bytes.encode(picks)) else panic("there's nothing to undo")
}

// Returns what the save holds once the chance to undo has ended.
pub fn Save.without_undo(picks: Picks) -> Save {
  var settled = copy picks
  settled.forget("nothing")
  Save.of(settled)
}
