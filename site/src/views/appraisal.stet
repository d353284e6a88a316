// What a portrait is worth, as painted and as the keeper's marks correct it. Only a champion's has
// deductions.
import ../reign
import ../rules/habits { Certainty, honest }
import ../rules/looks { Feature }
import ../rules/realm { Sitting }
import ../rules/show { Deductions }
import ./gauges { Gauges }

// `footnote` explains the two figures, and is ruled off with them from the gauges.
pub view Appraisal(
  sitting: Sitting,
  deductions: Deductions,
  footnote: Text? = none,
  is_corrected: Bool,
) {
  live notes = reign.notes_on(sitting.painter)
  live standard = reign.game.realm.standard
  live painted = reign.picture(sitting, false).looks
  live corrected = reign.picture(sitting, true).looks

  <p class="appraisal">
    <Figure
      points={deductions.show_points(@painted, @standard)}
      words="as painted"
      is_shown={not is_corrected or @notes == honest}
    />
    if @notes == honest {
      <Figure points={none} words="no marks yet" is_shown={false}/>
    } else {
      <Figure
        points={deductions.show_points(@corrected, @standard)}
        words={caption(@notes.certainty(@painted))}
        is_shown={is_corrected}
      />
    }
    if footnote is some(text) { <small class="footnote">{text}</small> }
  </p>
  <Gauges
    looks={if is_corrected { @corrected } else { @painted }}
    unknown={Feature.all.filter(feature => is_corrected and @notes.obscures(@painted, feature))}
  />
}

// `is_shown` says whether it goes with the picture that's on show.
view Figure(points: Int?, words: Str, is_shown: Bool) {
  <span class.shown={is_shown}>
    <b class="large-figure" class.quiet={not is_shown}>
      if points is some(number) { "{number}" } else { "?" }
    </b>
    " "
    <small>{words}</small>
  </span>
}

table caption(certainty: Certainty) -> Str {
  :exact   => "corrected"
  :at_best => "at best"
  :rough   => "roughly"
}
