// Tells her if a drag or a deletion has moved another row, in any setup.
import widgets/toasts
import ./session
import ./shifts { Search }
import ./surveyor

// Each change is looked into, even if she has made more since.
pub action check(search: Search) {
  queue if running

  // The drop is drawn first, and then the grid. What runs in the next frame would still hold it up.
  _ = await Window.next_frame()
  var rest = copy search, items = surveyor.items_between_frames
  loop {
    while items >= surveyor.items_between_frames or surveyor.is_busy {
      items = 0
      _ = await Window.next_frame()
    }

    match rest.try_next() else return {
      :working(count) => items += count
      :moved(row, on) => return tell(rest.message(row, on), on.map(one => one.id))
    }
  }
}

pub action tell(message: Text, on: List<Text>) {
  overlap if running

  if await toasts.show_with_button(message, "Show me", kind: :warning) {
    for one in session.loaded { session.switch(one.id, on.has(one.id)) }
  }
}
