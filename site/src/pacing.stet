// Going through every setup of large plugins takes seconds. Such work stops now and then, to let
// the page draw and answer.

// This is enough for the samples to be surveyed without a stop.
const items_between_frames = 4000

// Counts the items that some work has gone through since it last stopped.
pub data Pace { items: Int = 0 }

pub fn Pace.count(edit self, items: Int) {
  @items += items
  if @items > items_between_frames { await @wait_a_frame() }
}

pub fn Pace.wait_a_frame(edit self) {
  @items = 0
  _ = await Window.next_frame()
}
