// Keeps the game in the browser's storage, so that it lasts from one visit to the next.
import storage
import widgets/dialog
import widgets/toasts
import ./dragging
import ./game { Speed }
import ./hand
import ./rules/world { World }

live saved = storage.slot("branch", World(), on.outside_change: hear_another_tab())

var last_loaded: World? = none

fn load_saved() {
  // Only a game that was really saved is loaded, and never the new one that stands in for none.
  claim before game.load(loaded) { @saved.found == loaded }

  @last_loaded = @saved.found
  if @saved.found is some(world) { game.load(world) }
}

task keep_saving {
  load_saved()
  if @saved.is_unreadable {
    toasts.show(
      "Your saved branch couldn’t be read, so this is a new one.",
      kind: :warning,
      duration: 0s,
    )
  }

  loop {
    await sleep(1s)
    save()
  }
}

task save_each_edit {
  restart on game.edit_count

  if game.edit_count > 0 and game.world != @saved.value { take_over() }
}

fn save() {
  // A tab that was frozen has missed what others saved meanwhile, and has to give way to that.
  @saved.read_again()
  if @saved.has_failed or game.world != @saved.value { @saved.set(game.world) }
}

// Saves what the player has just done, which makes every other tab give way. The count goes on from
// the save's, so that it isn't repeated after starting over.
fn take_over() {
  game.set_touches(@saved.value.touches + 1)
  save()
}

fn hear_another_tab() {
  // If the save was only erased, this tab plays on, and saves again.
  theirs = @saved.found else return
  if is_overtaken(theirs) { @saved.set(game.world) } else { give_way(theirs) }
}

// Whether the player has touched this tab since it last followed another, and that one's save has
// only a moment's more play in it. Such a save was written before the other tab heard of the touch.
fn is_overtaken(theirs: World) -> Bool {
  followed = @last_loaded else return false
  game.world.touches != followed.touches and followed.soon_becomes(theirs)
}

// Only one tab can play a branch at a time, so this one pauses and follows the one that saved.
fn give_way(theirs: World) {
  if not game.is_paused {
    game.pause()
    toasts.show("Paused, since this branch is being tended in another tab.")
  }

  if dragging.is_holding and not game.world.soon_becomes(theirs) { hand.let_go() }
  load_saved()
}

pub fn play_at(speed: Speed) {
  // A save that this tab has missed would pause it again, so that's taken up first.
  @saved.read_again()
  game.play_at(speed)
  take_over()
}

pub fn toggle_pause() {
  if game.is_paused { play_at(game.speed) } else { game.pause() }
}

pub fn start_over() {
  hand.let_go()
  game.load(World())
  game.reset_choices()
  take_over()
}

pub action ask_to_start_over() {
  skip if running

  is_sure = await dialog.confirm(
    "Start a new branch?",
    detail: "Your plants and your frogs will be gone for good.",
    accept: "Start a new branch",
    is_destructive: true,
  )

  if is_sure { start_over() }
}
