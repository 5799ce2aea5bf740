// The page's state, and everything that changes it.
import random
import unicode
import extra/sortable
import widgets/toasts
import ./authoring
import ./document
import ./lookout
import ./offers { Offer }
import ./placing
import ./placing/drops { Drop, Placed, Refusal }
import ./plugin { Item, Kind, Plugin, Request, owner_of }
import ./reminders
import ./reports { listed, quoted }
import ./samples
import ./setups
import ./shifts
import ./workspace { Slot }

pub table Panel | title: Str {
  problems      | "Problems"
  item          | "Item"
  instructions  | "Instructions"
}

pub var panel = Panel.problems
var selected: Text? = none

// The ids of the plugins that are switched off.
pub var off: List<Text> = []

pub live mine = document.work.mine
pub live loaded = document.work.others

// Setups go by this order, so that they stay put when the load order changes.
pub live by_id = @loaded.sorted_by(one => one.id)
pub live known = [samples.editor, @mine] + @by_id

pub live scene = document.work.scene(samples.editor, @off)
pub live menus = @scene.merged()
pub live selected_index = if @selected is some(id) { @menus.find(id) } else { none }

pub live all_reports = reports.explain_all(@menus, @known)

pub live problems = @all_reports.filter(report => not report.is_harmless)
pub live my_problems = @problems.filter(report => report.involves(@mine.id))

pub live setup = setups.number_of(@by_id, @off)

pub fn open(chosen: Panel) { @panel = chosen }

pub fn select(id: Str) {
  @selected = id
  @panel = :item
}

pub fn is_selected(id: Str) -> Bool { @selected == id }

pub fn is_mine(id: Str) -> Bool { owner_of(id) == @mine.id }

pub fn undo() {
  lookout.tell.stop()
  keeping_the_pick(() => document.undo())
}

pub fn redo() { keeping_the_pick(() => document.redo()) }

// Undoing or redoing a rename may change the picked item's id.
fn keeping_the_pick(step: fn()) {
  earlier = copy @mine
  step()
  if @selected is some(id) { @selected = authoring.id_now(id, earlier, @mine) }
}

pub fn start_over() {
  document.commit(samples.start)
  (@off, @selected, @panel) = ([], none, :problems)
}

pub fn switch(id: Str, is_on: Bool) {
  @off.retain(other => other != id)
  if not is_on { @off.push(id) }
}

pub fn show_setup(chosen: Int) {
  for index, one in @by_id { switch(one.id, setups.is_on(chosen, index)) }
}

pub fn load(incoming: Plugin, slot: Slot) {
  document.commit(document.work.loading(incoming, slot))
  switch(incoming.id, true)
}

pub fn unload(id: Str) { document.set_others(@loaded.filter(one => one.id != id)) }

pub fn reorder(move: sortable.Move<Text>) {
  var moved = copy @loaded
  move.apply(edit moved, one => one.id)
  document.set_others(moved)
}

pub fn shuffle() {
  if @loaded.size < 2 { return }
  var shuffled = copy @loaded, generator = random.new(Random.below(1_000_000))
  while shuffled == @loaded { generator.shuffle(edit shuffled) }

  document.set_others(shuffled)
}

pub fn drop(dropped: Drop) {
  placed = placing.place(@scene, dropped) catch refusal {
    return toasts.show(excuse(refusal), kind: :warning)
  }

  if_inexact = "Other requests depend on that item, so the menus differ from your drop."
  check_and_save(dropped.id, placed, if_inexact)
  select(dropped.id)
}

pub fn delete_item(id: Str) {
  if_inexact = "Other requests depended on that item, so other rows have moved."
  check_and_save(id, placing.delete(id, @scene), if_inexact)
}

// An offer isn't checked for rows that have moved. It moves none on screen, and moving her items in
// other setups is what it's for.
pub fn take_offer(id: Str, offer: Offer) {
  if offer.scene != @scene { panic("an offer is withdrawn as soon as anything changes") }
  save_placement(id, offer.mine())
  select(id)
}

// A drag or a deletion should move no other row. She's told at once if it has on screen, and the
// lookout goes on to try every setup.
fn check_and_save(id: Str, placed: Placed, if_inexact: Str) {
  lookout.check(shifts.Search(id, @scene, placed.mine))
  save_placement(id, placed.mine)
  if not placed.is_exact { toasts.show(if_inexact) }
}

// A drag, a deletion and an offer are all saved here, and `remind` then follows them up.
fn save_placement(id: Str, changed: Plugin) {
  reorderings = reminders.reorderings(@scene, changed)
  @last_placement = Placement { id, mine: changed, reorderings }
  document.set_mine(changed)
}

// The item that she placed or deleted, her plugin as that left it, and what that reordered unseen.
data Placement { id: Text, mine: Plugin, reorderings: List<Text> }

var last_placement: Placement? = none

// Her next change may make the reminder untrue. A toast with a button goes when its task is
// stopped.
task remind {
  restart on @last_placement, @mine

  last = @last_placement else return
  if last.mine != @mine { return }
  var told = copy last.reorderings
  is_deleted = @mine.find(last.id) is none
  if not is_deleted { told += reminders.kept_homes(last.id, @scene) }
  if not told.is_empty() { _ = await toasts.show_with_button(told.join(" "), "OK") }
}

pub fn add_item(label: Str, kind: Kind) {
  item = authoring.new_item(label, kind, @mine)
  document.set_mine(Plugin { ..@mine, items: @mine.items + [item] })
  select(item.id)
}

pub fn rename_item(id: Str, typed: Str) {
  at = @mine.items.find_where(item => item.id == id) else panic("only her items can be renamed")
  (earlier, label) = (@mine.items[at], unicode.trim(typed))
  if label.is_blank() or label == earlier.label or typed == earlier.label { return }

  document.set_mine(authoring.renamed(at, label, @mine, @loaded))
  item = @mine.items[at]
  select(item.id)

  namers = authoring.plugins_naming(id, @by_id).map(one => one.name)
  if not namers.is_empty() {
    verb = if namers.size == 1 { "names" } else { "name" }
    toasts.show("{listed(namers)} {verb} {quoted(item)}, so its id is still {id}.", duration: 10s)
  }

  if earlier.hotkey() is some(letter) and item.letter is none {
    toasts.show(
      "{quoted(item)} has no {letter}, so it has lost its keyboard letter.",
      duration: 10s,
    )
  }
}

pub fn add_request(id: Str, request: Request) {
  change_item(id, item => item.place.push_unique(request))
}

pub fn remove_request(id: Str, request: Request) {
  change_item(id, item => item.place.retain(other => other != request))
}

pub fn set_letter(id: Str, letter: Char?) { change_item(id, item => item.letter = letter) }

fn change_item(id: Str, change: fn(edit Item)) {
  var changed = copy @mine
  if edit changed.find(id) is some(item) { change(edit item) }
  document.set_mine(changed)
}

table excuse(refusal: Refusal) -> Str {
  :not_mine        => "Only your own commands can be moved."
  :no_such_menu    => "That menu has gone."
  :into_itself     => "A submenu can't go inside itself."
  :within_fallback => "The fallback group only holds what has no menu. Drag it into a menu."
}
