// What a suitor's portrait is worth, as painted and as the keeper's marks correct it.
import ../reign
import ../rules/habits { Certainty, honest }
import ../rules/looks { Feature }
import ../rules/realm { Sitting }
import ./gauges { Gauges }

pub view Appraisal(sitting: Sitting, is_corrected: Bool) {
  live notes = reign.notes_on(sitting.painter)
  live painted = reign.picture(sitting, false).looks
  live corrected = reign.picture(sitting, true).looks

  <p class="appraisal">
    <span class.shown={not is_corrected or @notes == honest}>
      <b>"{reign.game.points_for(@painted)}"</b> " " <small>"as painted"</small>
    </span>
    <span class.shown={is_corrected and @notes != honest}>
      if @notes == honest {
        <b>"?"</b> " " <small>"no marks yet"</small>
      } else {
        <b>"{reign.game.points_for(@corrected)}"</b> " "
        <small>{caption(@notes.certainty(@painted))}</small>
      }
    </span>
  </p>
  <Gauges
    looks={if is_corrected { @corrected } else { @painted }}
    unknown={Feature.all.filter(feature => is_corrected and @notes.obscures(@painted, feature))}
  />
}

table caption(certainty: Certainty) -> Str {
  :exact   => "corrected"
  :at_best => "at best"
  :rough   => "roughly"
}
