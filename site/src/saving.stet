// Keeps the cave in the browser between visits. No time passes in it while the page is closed.
import json { Json }
import storage
import widgets/toasts
import ./game
import ./hand
import ./rules/cave { Cave, Snapshot }
import ./rules/journal { Journal }

pub data Saved { cave: Snapshot? = none, journal: Journal = Journal {} }
pub Saved is Json

live slot = storage.slot("glowworm-ceiling", Saved {}, on.outside_change: follow_other_tab())

// The cave's ticks and the keeper's deeds, as they were at the last load or attempt to save.
var saved_at: (Size, Int)? = none

fn load() {
  game.enter(Cave.restore(@slot.value.cave else return), @slot.value.journal)
  hand.empty()
  @saved_at = (game.cave.ticks, game.deeds)
}

fn save() {
  // A tab that was frozen hasn't heard what others saved meanwhile, and has to follow that first.
  @slot.read_again()
  if @saved_at == (game.cave.ticks, game.deeds) and not @slot.has_failed { return }
  @saved_at = (game.cave.ticks, game.deeds)
  newest = Saved { cave: game.cave.snapshot(), journal: game.journal }

  // After a failure the slot hears no other tab. `change` won't erase one's save then, as `set`
  // would.
  @slot.change(it => it = copy newest)
}

// If two tabs both ran the cave, each would keep erasing the other's work.
fn follow_other_tab() {
  if @slot.value.cave is none { return }
  if not game.is_paused {
    toasts.show("This cave is being kept in another tab, so it's paused here.")
  }

  game.pause()
  load()
}

// Draws nothing, and keeps the cave saved for as long as it's on the page.
pub view Saving() {
  task resume {
    if @slot.is_unreadable {
      toasts.show("Your saved cave couldn't be read, so this is a new one.", kind: :warning)
    }

    load()
  }

  // A deed can't wait, or a tab that's running could save first and undo it.
  task save_each_deed {
    restart on game.deeds

    save()
  }

  task save_often {
    restart on game.is_paused

    await sleep(300ms)
    loop {
      save()
      await sleep(5s)
    }
  }

  task save_on_leaving {
    loop {
      await Window.wait_for(["visibilitychange", "pagehide"])
      save()
    }
  }
}
