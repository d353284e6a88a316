// Which of a finger's or a pen's doings on a slider are marks. The browser moves the thumb as soon
// as one lands, before it knows whether that's the start of a scroll.
import ../rules/habits { Shift }

// `held` is where the touch has put the thumb, while that isn't a mark. `from` is the mark that a
// slide began at.
pub type Touch =
  | away
  | landed(x: F64, y: F64, held: Shift?)
  | sliding(from: Shift)
  | scrolling(held: Shift?)

// What the browser tells a slider. It `gives_way` when it takes a touch over.
pub type Gesture =
  | finger_lands(x: F64, y: F64)
  | mouse_presses
  | thumb_moves(to: Shift)
  | pointer_moves(x: F64, y: F64)
  | pointer_lifts
  | gives_way
  | touch_ends

// A finger that has moved fewer pixels than this may still be tapping.
const wobble = 16.0

pub fn Touch.held(self) -> Shift? {
  match self {
    :landed(_, _, held) | :scrolling(held) => held
    :away | :sliding(_) => none
  }
}

// What the touch becomes, and any mark to make in place of `mark`.
pub fn Touch.after(self, gesture: Gesture, mark: Shift) -> (Touch, Shift?) {
  match (self, gesture) {
    (_, :finger_lands(x, y)) => (:landed(x, y, @held()), none)
    (:away | :sliding(_), :thumb_moves(to)) => (self, to)
    (:landed(x, y, _), :thumb_moves(to)) => (:landed(x, y, to), none)
    (:scrolling(_), :thumb_moves(to)) => (:scrolling(to), none)
    (:landed(start_x, start_y, held), :pointer_moves(x, y)) => {
      (along, across) = ((x - start_x).abs(), (y - start_y).abs())
      if max(along, across) < wobble { return (self, none) }
      if along > across { (:sliding(mark), held) } else { (:scrolling(held), none) }
    }
    (:landed(_, _, held), :pointer_lifts) => (:away, held)
    // The thumb can go on following a finger that scrolls, so the touch lasts until it ends.
    (:landed(_, _, held), :gives_way) => (:scrolling(held), none)
    (:sliding(from), :gives_way) => (:scrolling(none), from)
    (_, :mouse_presses | :pointer_lifts | :touch_ends) => (:away, none)
    (_, :pointer_moves(_, _) | :gives_way) => (self, none)
  }
}
