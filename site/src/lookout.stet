// Tells her if a drag or a deletion has moved another row, in any setup.
import widgets/toasts
import ./pacing { Pace }
import ./session
import ./shifts { Search }
import ./surveyor

// Each change is looked into, even if she has made more since.
pub action check(search: Search) {
  queue if running

  // The drop is drawn first, and then the grid. What runs in the next frame would still hold it up.
  var pace = Pace {}
  for _ in 0..2 { await pace.wait_a_frame() }

  var rest = copy search
  loop {
    while surveyor.is_busy { await pace.wait_a_frame() }

    match rest.try_next() else return {
      :working(items) => await pace.count(items)
      :moved(row, on) => return tell(rest.message(row, on), on.map(one => one.id))
    }
  }
}

pub action tell(message: Text, on: List<Text>) {
  overlap if running

  if await toasts.show_with_button(message, "Show me", kind: :warning) {
    for one in session.loaded { session.switch(one.id, on.has(one.id)) }
  }
}
