// What a portrait is worth, as painted and as the keeper's marks correct it. Only a champion's has
// deductions.
import ../reign
import ../rules/habits { Certainty, honest }
import ../rules/looks { Feature }
import ../rules/realm { Sitting }
import ../rules/show { Deductions }
import ./gauges { Gauges }

// `footnote` explains the two figures, and is ruled off with them from the gauges.
pub view Appraisal(
  sitting: Sitting,
  deductions: Deductions,
  footnote: Text? = none,
  is_corrected: Bool,
) {
  live notes = reign.notes_on(sitting.painter)
  live standard = reign.game.realm.standard
  live painted = reign.picture(sitting, false).looks
  live corrected = reign.picture(sitting, true).looks

  <p class="appraisal">
    <span class.shown={not is_corrected or @notes == honest}>
      <b>"{deductions.show_points(@painted, @standard)}"</b> " " <small>"as painted"</small>
    </span>
    <span class.shown={is_corrected and @notes != honest}>
      if @notes == honest {
        <b>"?"</b> " " <small>"no marks yet"</small>
      } else {
        <b>"{deductions.show_points(@corrected, @standard)}"</b> " "
        <small>{caption(@notes.certainty(@painted))}</small>
      }
    </span>
    if footnote is some(text) { <small class="footnote">{text}</small> }
  </p>
  <Gauges
    looks={if is_corrected { @corrected } else { @painted }}
    unknown={Feature.all.filter(feature => is_corrected and @notes.obscures(@painted, feature))}
  />
}

table caption(certainty: Certainty) -> Str {
  :exact   => "corrected"
  :at_best => "at best"
  :rough   => "roughly"
}
