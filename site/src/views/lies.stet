import ../rules/habits { Habits }
import ../words

// A painter's habits, true or supposed. `otherwise` stands in if there are none.
pub view Lies(habits: Habits, otherwise: Str) {
  live phrases = words.lies(habits)

  <ul class="lies">
    for phrase in @phrases { <li>{phrase}</li> }
    if @phrases.is_empty() { <li class="blank">{otherwise}</li> }
  </ul>
}
