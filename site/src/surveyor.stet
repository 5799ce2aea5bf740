// Keeps the survey up to date. Large plugins can take seconds, so it stops now and then to let the
// page draw and answer.
import ./samples
import ./session
import ./survey { Survey }

// This is enough for the samples to be surveyed without a stop.
pub const items_between_frames = 4000

var latest = Survey {}
var latest_ids: List<Text> = []
pub var is_busy = true

live ids = session.by_id.map(one => one.id)

// The last survey stands in while the next is made, unless its setups were of other plugins. It may
// be out of date then, so a view promises nothing from it while `is_busy`.
pub live surveyed = if @latest_ids == @ids { @latest } else { Survey {} }

task keep_up {
  restart on session.by_id, session.mine

  @is_busy = true
  var next = Survey {}, items = 0
  while next.try_next(samples.editor, session.by_id, session.mine) is some(count) {
    items += count
    if items > items_between_frames {
      items = 0
      _ = await Window.next_frame()
    }
  }

  (@latest, @latest_ids, @is_busy) = (next, @ids, false)
}
