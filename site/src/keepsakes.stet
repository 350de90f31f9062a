// What the page remembers from one visit to the next.
import json { Json }
import storage
import ./game/bookmark { Bookmark }
import ./game/evening { Evening }

data Keepsakes { best_score: Int = 0, is_muted: Bool = false, is_slow: Bool = false }
Keepsakes is Json

live kept = storage.slot("keepsakes", Keepsakes {})

pub live best_score = @kept.value.best_score
pub live is_muted = @kept.value.is_muted
pub live is_slow = @kept.value.is_slow

pub fn note_score(evening: Evening) {
  proved require evening.is_complete()

  score = evening.score()
  @kept.change(it => it.best_score = max(it.best_score, score))
}

// A tab that was frozen doesn't hear of what another has saved.
pub fn read_again() { @kept.read_again() }

pub fn toggle_muted() { @kept.change(it => it.is_muted = not it.is_muted) }

pub fn toggle_slow() { @kept.change(it => it.is_slow = not it.is_slow) }

// The evening last played isn't in a slot, since an open tab doesn't follow every other's play.
const evening_key = "evening"

pub fn kept_evening() -> Bookmark? {
  json.try_decode<Bookmark>(try Storage.get(:local, evening_key))
}

// If the browser refuses, what was kept before has to go, or a reload could undo a release.
pub fn keep_evening(bookmark: Bookmark) {
  if Storage.set(:local, evening_key, json.encode(bookmark)) { return }
  _ = Storage.set(:local, evening_key, none)
}
