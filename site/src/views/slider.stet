// The slider for one feature's mark.
import ../rules/habits { Shift, max_shift }
import ../rules/looks { Feature }
import ../words
import ./touch { Gesture, Touch }

// The slider moves the picture, so it runs the opposite way to the painter's shift.
pub view Slider(feature: Feature, shift: Shift, is_hidden: Bool, on.shift: Shift) {
  var touch = Touch.away
  live correction: Shift = if is_hidden { 0 } else { -shift }
  live thumb: Shift = if @touch.held() is some(held) { -held } else { @correction }
  live reading = if is_hidden { "hidden" } else { words.correction(feature, @correction) }

  fn follow(gesture: Gesture) {
    (next, mark) = @touch.after(gesture, shift)
    if next != @touch { @touch = next }
    if mark is some(marked) { on.shift(marked) }
  }

  <div
    class="slider"
    class.marked={@correction != 0 or is_hidden}
    on.pointermove={follow(:pointer_moves(event.client_x, event.client_y))}
  >
    <span>{words.label(feature)}</span>
    <input
      type="range"
      min={-max_shift}
      max={max_shift}
      aria-label={words.label(feature)}
      aria-valuetext={@reading}
      disabled={is_hidden}
      value={@thumb}
      on.input={follow(:thumb_moves(-value))}
      on.pointerdown={
        is_finger = event.touch or event.pen
        follow(
          if is_finger { :finger_lands(event.client_x, event.client_y) } else { :mouse_presses }
        )
      }
      on.pointerup={follow(:pointer_lifts)}
      on.pointercancel={follow(:gives_way)}
      on.touchend={follow(:touch_ends)}
      on.touchcancel={follow(:touch_ends)}
    />
    <span class="reading">{@reading}</span>
  </div>
}
