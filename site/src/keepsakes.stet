// What the page remembers from one visit to the next.
import json { Json }
import storage

data Keepsakes { best_score: Int = 0, is_muted: Bool = false, is_slow: Bool = false }
Keepsakes is Json

live kept = storage.slot("keepsakes", Keepsakes {})

pub live best_score = @kept.value.best_score
pub live is_muted = @kept.value.is_muted
pub live is_slow = @kept.value.is_slow

pub fn note_score(score: Int) {
  @kept.change(it => it.best_score = max(it.best_score, score))
}

pub fn toggle_muted() { @kept.change(it => it.is_muted = not it.is_muted) }

pub fn toggle_slow() { @kept.change(it => it.is_slow = not it.is_slow) }
