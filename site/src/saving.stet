// Keeps the game in the browser's storage, so that it lasts from one visit to the next.
import storage
import widgets/dialog
import widgets/toasts
import ./game
import ./hand
import ./rules/world { World }

live saved = storage.slot("branch", World(), on.outside_change: give_way())

fn load_saved() {
  // Only a game that was really saved is loaded, and never the new one that stands in for none.
  claim before game.load(loaded) { @saved.found == loaded }

  if @saved.found is some(world) { game.load(world) }
}

task keep_saving {
  load_saved()
  if @saved.is_unreadable {
    toasts.show(
      "Your saved branch couldn’t be read, so this is a new one.",
      kind: :warning,
      duration: 0s,
    )
  }

  loop {
    await sleep(1s)
    save()
  }
}

task save_each_change {
  restart on game.change_count

  if game.change_count > 0 { save() }
}

fn save() {
  // A tab that was frozen has missed what others saved meanwhile, and has to give way to that.
  @saved.read_again()
  if @saved.has_failed or game.world != @saved.value { @saved.set(game.world) }
}

// Only one tab can play a branch at a time, so this one pauses and follows the one that saved. If
// the save was only erased, this one plays on, and saves again.
fn give_way() {
  if @saved.found is none { return }
  if not game.is_paused {
    game.toggle_pause()
    toasts.show("Paused, since this branch is being tended in another tab.")
  }

  hand.let_go()
  load_saved()
}

pub fn start_over() {
  hand.let_go()
  game.load(World())
  game.reset_choices()
  save()
}

pub action ask_to_start_over() {
  skip if running

  is_sure = await dialog.confirm(
    "Start a new branch?",
    detail: "Your plants and your frogs will be gone for good.",
    accept: "Start a new branch",
    is_destructive: true,
  )

  if is_sure { start_over() }
}
