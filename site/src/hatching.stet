// The clock for the hatching. It isn't saved, so after a reload a named egg is fully grown.

const duration_ms = 6500.0

// A hidden tab gets no frames, and limiting the gap makes the hatching wait to be watched.
const longest_frame_ms = 250.0

// From 0 for a closed egg to 1 for a grown fungus.
pub var progress = 1.0

pub live is_over = @progress >= 1.0

pub action play() {
  restart if running

  Window.scroll_to("garden")
  if Window.matches_media("(prefers-reduced-motion: reduce)") { return skip() }
  @progress = 0.0
  var last_frame = await Window.next_frame()
  while @progress < 1.0 {
    now = await Window.next_frame()
    @progress = min(1.0, @progress + min(now - last_frame, longest_frame_ms) / duration_ms)
    last_frame = now
  }
}

pub fn skip() { @progress = 1.0 }
