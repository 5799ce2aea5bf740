// The page's state, and everything that changes it.
import widgets/toasts
import ./placing { Drop, Refusal, Scene }
import ./plugin { owner_of }
import ./samples
import ./workspace { Workspace }

var work = Workspace { mine: samples.wordsmith, others: samples.others }

pub live mine = @work.mine
pub live loaded = @work.others

// Colors and setups go by this order, so that they stay put when the load order changes.
pub live by_id = @loaded.sorted_by(one => one.id)
pub live known = @by_id + [samples.editor, @mine]

live scene = Scene { editor: samples.editor, others: @loaded, mine: @mine }
pub live menus = @scene.merged()

pub fn is_mine(id: Str) -> Bool { owner_of(id) == @mine.id }

pub fn drop(dropped: Drop) {
  placed = placing.place(@scene, dropped) catch refusal {
    return toasts.show(excuse(refusal), kind: :warning)
  }

  @work.mine = placed.mine
  if not placed.is_exact {
    toasts.show("Another plugin's requests name that item, so the menus differ from your drop.")
  }
}

table excuse(refusal: Refusal) -> Str {
  :not_mine        => "Only your own commands can be moved."
  :no_such_menu    => "That menu has gone."
  :into_itself     => "A submenu can't go inside itself."
  :within_fallback => "The fallback group only holds what has no menu. Drag it into a menu."
}
