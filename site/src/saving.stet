// Keeps the player's progress in the browser, and carries on from a save that's damaged.
import page { StorageArea }
import storage
import ./rules/progress { Progress, is_on_record, replay }
import ./rules/puzzle { Puzzle }
import ./rules/salvage { read_save, read_sound }

const save_key = "both-towers"

// How much of a save can be read.
pub type Condition = missing | sound | salvaged | unreadable

pub helper saved_game(on.outside_change) {
  // Only the area :unsent outlasts a browser that's killed. Earlier versions saved in :local, so
  // that's read until there's a save here.
  live old_save = save_in(:local, Progress())
  live save = save_in(:unsent, @old_save.progress, on.outside_change: on.outside_change())

  pub live condition = if @save.condition == :missing {
    @old_save.condition
  } else {
    @save.condition
  }

  pub live place = @save.progress.place()
  pub live puzzle = @place.puzzle()
  pub live progress = as_shown(@save.progress, @puzzle)

  // `make_change` gets the newest save as a tab would show it, and this tab's puzzle. So a saved
  // peace is written down with the next change and not before, and a warning stays until then.
  pub fn change<R: Owned>(make_change: pure fn(edit Progress, Puzzle) -> R) -> R {
    drawn = @puzzle
    @save.change(it => {
      it = as_shown(it, drawn)
      make_change(edit it, drawn)
    })
  }
}

// A saved peace is only counted where the player is, since drawing every street would take too
// long. That's usually the one that this tab has `drawn` already.
fn as_shown(take progress: Progress, drawn: Puzzle) -> Progress {
  // `set_deeds` relies on this.
  spec visit = result.visit(drawn.place)
  claim if result.place() == drawn.place { is_on_record(replay(drawn, visit.deeds), visit.best) }

  progress.count_peace(
    if progress.place() == drawn.place { drawn } else { progress.place().puzzle() }
  )
  progress
}

helper save_in(area: StorageArea, default: Progress, on.outside_change) {
  live slot = storage.slot(
    save_key,
    default,
    from_text: read_save,
    area: area,
    on.outside_change: on.outside_change(),
  )

  // Damage may leave the slot's value as it was, so this follows the text.
  var is_damaged = damaged_text(area) is not none

  live other_tabs =
    storage.watch(save_key, on.outside_change: @is_damaged = damaged_text(area) is not none)

  pub live progress = @slot.value

  pub live condition: Condition = if @slot.is_unreadable {
    :unreadable
  } else if @is_damaged {
    :salvaged
  } else if @slot.found is none {
    :missing
  } else {
    :sound
  }

  pub fn change<R: Owned>(make_change: pure fn(edit Progress) -> R) -> R {
    if damaged_text(area) is some(text) { set_aside(area, text) }
    before = Storage.get(area, save_key)
    answer = @slot.change(make_change)

    // Nothing is written if nothing changed or there's no room, and then the warning stays.
    if Storage.get(area, save_key) != before { @is_damaged = false }
    answer
  }
}

fn damaged_text(area: StorageArea) -> Text? {
  text = try Storage.get(area, save_key)
  if read_sound(text) is none { text } else { none }
}

// A slot only copies aside a text that it can't read at all. This does the same for any that's
// damaged, under the same keys: ".unread", and then ".unread.2" and so on.
fn set_aside(area: StorageArea, text: Str) {
  var key = "{save_key}.unread", copies = 1
  while Storage.get(area, key) is some(earlier) and earlier != text {
    copies += 1
    key = "{save_key}.unread.{copies}"
  }

  // If there's no room, the slot tells the player when its own save fails.
  _ = Storage.set(area, key, text)
}
