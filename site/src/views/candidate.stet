// The card of a court's dog that is judged by its portrait: a suitor, or a champion.
import ../reign
import ../rules/houses { Court }
import ../rules/realm { Sitting }
import ../rules/show { Deductions }
import ./appraisal { Appraisal }
import ./dogs { PortraitOf }
import ./scene { Choice }

// `sittings` has the court's own portrait, and then any second opinion.
pub view Candidate(
  court: Court,
  sittings: List<Sitting>,
  deductions: Deductions = Deductions {},
  footnote: Text? = none,
  label: Text? = none,
  is_corrected: Bool,
  is_chosen: Bool,
  on.choose,
  on.inspect,
  children: view(),
) {
  sitting = sittings.first() else return
  name = reign.name_of(sitting.sitter)

  <Choice title={name} label={label} is_chosen={is_chosen} on.choose={on.choose()}>
    view picture() {
      <PortraitOf sitting={sitting} is_corrected={is_corrected}/>
    }
    <p class="origin">"of {court.title}, by {sitting.painter.surname}"</p>
    <Appraisal
      sitting={sitting}
      deductions={deductions}
      footnote={footnote}
      is_corrected={is_corrected}
    />
    children()
    <button class="link closer" aria-label="Look closer at {name}" on.click={on.inspect()}>
      if sittings.get(1) is some(second) {
        "See {second.painter.surname}'s picture"
      } else {
        "Look closer"
      }
    </button>
  </Choice>
}
