// The few shapes that are drawn by hand rather than computed.
import ../rules/traits { Tips }

// Each tip stands upright on the origin, and is about 20 units tall.
pub table tip_path(tips: Tips) -> Str {
  :beads => "M0 2a7 7 0 1 1 .1 0ZM0-12a3.6 3.6 0 1 1 .1 0Z"
  :barbs => "M-1.6 2V-3L-8 1Q-5-10 0-20Q5-10 8 1L1.6-3V2Z"
  :tufts => "M0 2Q-10 0-13-8Q-7-7-3-3Q-10-9-8-17Q-3-12-1-5Q-4-13 0-21Q4-13 1-5Q3-12 8-17Q10-9 3-3Q7-7 13-8Q10 0 0 2Z"
  :bells => "M0 2C-9 1-4-10-11-16Q-6-17-4-14Q-2-15 0-19Q2-15 4-14Q6-17 11-16C4-10 9 1 0 2Z"
  :stars => "M0-18L2.8-10L11-10L4.5-5L7 3L0-1.5L-7 3L-4.5-5L-11-10L-2.8-10Z"
}
