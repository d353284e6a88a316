// A scene in which the courts' dogs are judged by their portraits: the suitors, or the champions.
import ../reign
import ../rules/game { Candidate }
import ../rules/houses { Court }
import ./appraisal { Appraisal }
import ./dogs { PortraitOf }
import ./dossier { Dossier }
import ./scene { Choice, Choices, Scene }
import ./spectacles { Spectacles }

// `label` says what choosing a dog means, and `footnote` what its figures are. `on_card` and
// `in_dossier` are all else that the scene has to say of it. `refusals` follow the cards, and
// `children` end the scene.
pub view Candidates(
  title: Str,
  lead: Str,
  is_chosen: fn(Court) -> Bool,
  label: fn(Candidate) -> Text?,
  footnote: fn(Candidate) -> Text?,
  on.choose: Court,
  on_card: view(Candidate),
  in_dossier: view(Candidate),
  refusals: view(),
  children: view(),
) {
  var inspected: Court? = none
  var is_corrected = true

  <Scene title={title} lead={lead}>
    <div class="spectacles"><Spectacles is_on={edit @is_corrected}/></div>
    <Choices>
      for candidate in reign.game.candidates() {
        court = candidate.court
        name = reign.name_of(candidate.dog)
        sitting = candidate.sittings()[0]
        <Choice
          title={name}
          label={label(candidate)}
          is_chosen={is_chosen(court)}
          on.choose={on.choose(court)}
        >
          view picture() {
            <PortraitOf sitting={sitting} is_corrected={@is_corrected}/>
          }
          <p class="origin">"of {court.title}, by {sitting.painter.surname}"</p>
          <Appraisal
            sitting={sitting}
            deductions={candidate.deductions}
            footnote={footnote(candidate)}
            is_corrected={@is_corrected}
          />
          on_card(candidate)
          <button
            class="link closer"
            aria-label="Look closer at {name}"
            on.click={@inspected = court}
          >
            if candidate.second_painter is some(painter) {
              "See {painter.surname}'s picture"
            } else {
              "Look closer"
            }
          </button>
        </Choice>
      }
      refusals()
    </Choices>
    children()
  </Scene>
  if @inspected is some(court) and reign.game.candidate(court) is some(candidate) {
    <Dossier
      key={court.name}
      candidate={candidate}
      is_corrected={edit @is_corrected}
      on.close={@inspected = none}
    >
      in_dossier(candidate)
    </Dossier>
  }
}

// What a court has to say, on its dog's card.
pub view Letter(children: view()) { <p class="letter">children()</p> }
