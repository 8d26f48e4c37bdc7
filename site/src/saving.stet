// Keeps the player's progress in the browser, and carries on from a save that's damaged.
import json
import page { StorageArea }
import storage
import ./rules/progress { Progress }
import ./rules/salvage { read_sound, salvage }

const save_key = "both-towers"

// How much of a save can be read.
pub type Condition = missing | sound | salvaged | unreadable

pub helper saved_game(area: StorageArea, default: Progress, on.outside_change) {
  live slot = storage.slot(
    save_key,
    default,
    from_text: read_save,
    area: area,
    on.outside_change: on.outside_change(),
  )

  // This never saves. It only tells whether the same text can be read with nothing dropped.
  live strict = storage.slot(save_key, Progress(), from_text: read_sound, area: area)

  pub live progress = @slot.value

  pub live condition: Condition = if @slot.is_unreadable {
    :unreadable
  } else if @strict.is_unreadable {
    :salvaged
  } else if @slot.found is none {
    :missing
  } else {
    :sound
  }

  pub fn change<R: Owned>(make_change: pure fn(edit Progress) -> R) -> R {
    keep_damaged_text(area)
    @slot.change(make_change)
  }
}

// This skips a damaged name, and takes null for an empty list.
fn read_save(text: Str) -> Progress? { json.try_decode<Progress>(text) else try salvage(text) }

// A slot only copies aside a text that it can't read at all. This does the same for any that's
// damaged, under the same keys: ".unread", and then ".unread.2" and so on.
fn keep_damaged_text(area: StorageArea) {
  text = Storage.get(area, save_key) else return
  if read_sound(text) is not none { return }

  var key = "{save_key}.unread", copies = 1
  while Storage.get(area, key) is some(earlier) and earlier != text {
    copies += 1
    key = "{save_key}.unread.{copies}"
  }

  // If there's no room, the slot tells the player when its own save fails.
  _ = Storage.set(area, key, text)
}
