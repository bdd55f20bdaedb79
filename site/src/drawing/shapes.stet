// The few shapes that are drawn by hand rather than computed.
import ../rules/traits { Arms, Scent, Tips }

// Each tip stands upright on the origin, and is about 20 units tall.
pub table tip_path(tips: Tips) -> Str {
  :beads => "M0 2a7 7 0 1 1 .1 0ZM0-12a3.6 3.6 0 1 1 .1 0Z"
  :barbs => "M-1.6 2V-3L-8 1Q-5-10 0-20Q5-10 8 1L1.6-3V2Z"
  :tufts => "M0 2Q-10 0-13-8Q-7-7-3-3Q-10-9-8-17Q-3-12-1-5Q-4-13 0-21Q4-13 1-5Q3-12 8-17Q10-9 3-3Q7-7 13-8Q10 0 0 2Z"
  :bells => "M0 2C-9 1-4-10-11-16Q-6-17-4-14Q-2-15 0-19Q2-15 4-14Q6-17 11-16C4-10 9 1 0 2Z"
  :stars => "M0-18L2.8-10L11-10L4.5-5L7 3L0-1.5L-7 3L-4.5-5L-11-10L-2.8-10Z"
}

// The symbols below are lines in a square from -12 to 12.
pub table arms_symbol(arms: Arms) -> Str {
  :coiled  => "M-6 10C-9-2-5-9 2-9C10-9 10 3 3 3C-2 3-2-3 2-3"
  :forked  => "M0 10V2Q-7-1-7-9M0 2Q7-1 7-9"
  :wavy    => "M-4 10C-12 3 2 1-4-5Q-7-8-5-10M6 10C-2 3 12 1 6-5Q3-8 5-10"
  :caged   => "M0 10C-12 5-12-5 0-10C12-5 12 5 0 10V-10"
  :weeping => "M0 10V-2C0-12-9-12-9 4M0-2C0-12 9-12 9 4"
}

// A honeycomb cell, a star anise and a fish bone.
pub table scent_symbol(scent: Scent) -> Str {
  :honey   => "M0-10L9-5V5L0 10L-9 5V-5ZM0-3Q4 3 0 3Q-4 3 0-3"
  :aniseed => "M0-10V10M-10 0H10M-7-7L7 7M-7 7L7-7"
  :carrion => "M-4-6Q-10-4-11 0Q-10 4-4 6ZM-4 0H7L11-4M7 0L11 4M0-5V5M4-4V4"
}
