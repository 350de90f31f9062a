// The two settings and the best score. They share a slot in local storage, which every tab follows.
import json { Json }
import storage

data Keepsakes { best_score: Int = 0, is_muted: Bool = false, is_slow: Bool = false }
Keepsakes is Json

live slot = storage.slot("keepsakes", Keepsakes {})

pub live best_score = @slot.value.best_score
pub live is_muted = @slot.value.is_muted
pub live is_slow = @slot.value.is_slow

// A tab that was frozen doesn't hear of what another has saved.
pub fn read_again() { @slot.read_again() }

pub fn toggle_muted() { @slot.change(it => it.is_muted = not it.is_muted) }

pub fn toggle_slow() { @slot.change(it => it.is_slow = not it.is_slow) }

pub fn raise_best_score(score: Int) {
  @slot.change(it => it.best_score = max(it.best_score, score))
}
