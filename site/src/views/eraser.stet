// Rubbing out a painter's marks, and the offer to put them back.
import ../reign
import ../rooms
import ../rules/habits { Habits, honest }
import ../rules/houses { Painter }

// The kennel is only hidden while the keeper is in another room, so it takes the key to end the
// offer there.
pub view Eraser(painter: Painter, on.mark) {
  <Buttons key={rooms.current.name} painter={painter} on.mark={on.mark()}/>
}

// "Rub out" and "Put back" take turns in one place, and hand the focus to each other.
view Buttons(painter: Painter, on.mark) {
  var rubbed_out: Habits? = none
  var was_put_back = false
  live notes = reign.notes_on(painter)

  // The offer ends once there are marks again, whether put back, new, or made in another tab.
  task withdraw_offer {
    run while @notes != honest

    @rubbed_out = none
  }

  fn rub_out() {
    marks = copy @notes
    if not reign.write_notes(painter, honest) { return }
    @rubbed_out = marks
    @was_put_back = false
    on.mark()
  }

  fn put_back(marks: Habits) {
    if not reign.write_notes(painter, marks) { return }
    @was_put_back = true
    on.mark()
  }

  if @rubbed_out is some(marks) {
    <button class="small ghost end" autofocus on.click={put_back(marks)}>"Put back"</button>
  } else {
    <button
      class="small ghost end"
      autofocus={@was_put_back}
      disabled={@notes == honest}
      on.click={rub_out()}
    >
      "Rub out"
    </button>
  }
}
