// Keeps the survey up to date.
import ./pacing { Pace }
import ./samples
import ./session
import ./survey { Survey }

var latest = Survey(samples.editor, [], samples.wordsmith)
var latest_ids: List<Text> = []
var last_labels: List<Text> = []
pub var is_busy = true

live ids = session.by_id.map(one => one.id)
live blank = Survey(samples.editor, session.by_id, session.mine)

// The last survey stands in while the next is made, unless its setups were of other plugins. It may
// be out of date then, so a view promises nothing from it while `is_busy`.
pub live surveyed = if @latest_ids == @ids { @latest } else { @blank }

// A swap is known only from a whole survey, and an old survey's meant order may be hers no longer.
pub live swaps =
  @surveyed.troubles.filter(trouble => not @is_busy and trouble.report.topic == :swap)

pub live swaps_here = @swaps.filter(trouble => trouble.setups.has(session.setup))
pub live swapped_here = Set.of(@swaps_here.flat_map(trouble => trouble.report.parties))

task keep_up {
  restart on session.by_id, session.mine

  // After a rename, the old survey's cards would have the old name, so only its counts stand in.
  labels = session.mine.items.map(item => item.label)
  if labels.size == @last_labels.size and labels != @last_labels { @latest.forget_all_but_counts() }
  @last_labels = labels

  @is_busy = true
  var next = copy @blank, pace = Pace {}
  while next.try_next() is some(items) { await pace.count(items) }

  (@latest, @latest_ids, @is_busy) = (next, @ids, false)
}
