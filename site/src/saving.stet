// Keeps the cave in the browser between visits. No time passes in it while the page is closed.
import notices
import storage
import widgets/toasts
import ./errand
import ./game
import ./hand
import ./rules/cave { Cave }
import ./rules/saves { Saved }

const storage_key = "glowworm-ceiling"

// The cave's ticks and the keeper's deeds, as they were at the last load or successful save.
var saved_at: (Size, Int)? = none

table warning_of(is_journal_lost: Bool, is_atlas_lost: Bool) -> Str? {
  false | false => none
  true  | false => "Your journal was damaged, so this is a fresh one. Only the journal was lost."
  false | true  => "Your figures were damaged, so you have none now. Only the figures were lost."
  true  | true  => "Your journal and your figures were damaged, and are lost. The cave is safe."
}

// Draws nothing, and keeps the cave saved for as long as it's on the page.
pub view Saving() {
  // A slot whose save has failed hears no other tab, and once one has saved, it can never save
  // again. So a new slot takes its place.
  var times_overtaken = 0

  <Slot
    key={@times_overtaken}
    is_replacement={@times_overtaken > 0}
    on.overtaken={@times_overtaken += 1}
  />
}

view Slot(is_replacement: Bool, on.overtaken) {
  live slot = storage.slot(
    storage_key,
    Saved {},
    from_text: saves.from_text,
    on.outside_change: follow_other_tab(),
  )
  live other_tabs = storage.watch(storage_key, on.outside_change: if @slot.has_failed { save() })

  // What was stored before the last attempt to save.
  var last_seen: Text? = none

  fn load() {
    game.enter(
      Cave.restore(@slot.value.cave else return, drawn: @slot.value.atlas),
      @slot.value.journal,
    )
    hand.empty()
    @saved_at = (game.cave.ticks, game.deeds)
    if warning_of(@slot.value.is_journal_lost, @slot.value.is_atlas_lost) is some(warning) {
      toasts.show(warning, kind: :warning)
    }
  }

  // If two tabs both ran the cave, each would keep erasing the other's work.
  fn follow_other_tab(had_failed: Bool = false) {
    if @slot.value.cave is none { return }
    news = "This cave is being kept in another tab, so it's paused here."
    if had_failed or @saved_at?.1 != game.deeds {
      // The keeper is probably in the other tab, so this stays until it's dismissed.
      toasts.show("{news} Your unsaved changes are lost.", kind: :warning, duration: 0s)
    } else if not game.is_paused {
      toasts.show(news)
    }

    game.pause()

    // The other tab may have moved, renamed or erased the figure that's being moved here. A drawing
    // can stay, since it's part of no cave yet, and is checked against this one when it's finished.
    errand.drop_move()
    load()
  }

  fn save() {
    stored = Storage.get(:local, storage_key)
    if @slot.has_failed and stored != @last_seen { return on.overtaken() }
    @last_seen = stored

    // A tab that was frozen hasn't heard what others saved meanwhile, and has to follow that first.
    @slot.read_again()
    if @saved_at == (game.cave.ticks, game.deeds) { return }
    newest = Saved { cave: game.cave.snapshot(), journal: game.journal, atlas: game.cave.atlas }

    // `change` won't erase another tab's save after a failure, as `set` would.
    @slot.change(it => it = copy newest)
    if not @slot.has_failed { @saved_at = (game.cave.ticks, game.deeds) }
  }

  task resume {
    if is_replacement {
      // The old slot leaves behind its notice that changes couldn't be saved.
      for notice in notices.all {
        if notice.kind == :unsaved_work { notice.choose(:dismiss) }
      }

      return follow_other_tab(had_failed: true)
    }

    if @slot.is_unreadable {
      toasts.show("Your saved cave couldn't be read, so this is a new one.", kind: :warning)
    }

    load()
  }

  // A deed can't wait, or a tab that's running could save first and undo it.
  task save_each_deed {
    restart on game.deeds

    save()
  }

  task save_often {
    restart on game.is_paused

    await sleep(300ms)
    loop {
      save()
      await sleep(5s)
    }
  }

  task save_on_leaving {
    loop {
      await Window.wait_for(["visibilitychange", "pagehide"])
      save()
    }
  }
}
