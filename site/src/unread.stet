// Which messages are unread. One is read once it, or a later one in its conversation, has been in
// sight, so the server keeps only how many of each colleague's the player has read.
import browser
import ../../src/room { Room }

// How far the player has read in one conversation. `received` has an entry for each message in it,
// which counts the colleague's up to and including that one.
pub data Reading { received: List<Size>, read_count: Size }

pub fn Reading.new(room: Room, colleague_id: Str) -> Reading {
  var received = List<Size>(), count: Size = 0
  for message in room.messages {
    if message.colleague != colleague_id { continue }
    if not message.is_mine { count += 1 }
    received.push(count)
  }

  Reading { received, read_count: room.read_counts.get(colleague_id) else 0 }
}

pub fn Reading.unread(self) -> Int { max(0, Int(@received.last() else 0) - @read_count) }

// Whether seeing the message at this position would leave fewer unread.
pub fn Reading.is_ahead(self, position: Int) -> Bool { @received[position] > @read_count }

// In pixels. The page scrolls under the shell's top bar, and what's behind that isn't in sight.
const top_bar_height = 52

// Calls `on.seen` when more than the edge of the positioned element that it's in comes into sight.
pub view SightSensor(on.seen) {
  fn watch(element: HTMLElement) {
    observer = IntersectionObserver(
      entries => if entries.any(it => it.is_intersecting) { on.seen() },
      root_margin: "-{top_bar_height}px 0px 0px",
    )

    observer.observe(element)
  }

  <span class="sight-sensor" on.mount={watch(element)}></span>
}
