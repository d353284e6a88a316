// A portrait beside its sitter, with the keeper's marks on the painter.
import ../reign
import ../rules/realm { Sitting }
import ../rules/study
import ./dogs { InTheFlesh, PortraitOf, TracedPortraitOf }
import ./marking { Marking }
import ./spectacles { Spectacles }

// It opens at the first of the sittings, of which there has to be one.
pub view Studio(sittings: List<Sitting>, children: view()) {
  var position = 0
  var is_corrected = false
  live sitting = sittings.get(@position) else sittings[0]

  <div class="studio">
    <div class="easels">
      <figure class="canvas">
        <TracedPortraitOf sitting={@sitting} is_corrected={@is_corrected}/>
        <figcaption><Spectacles is_on={edit @is_corrected}/></figcaption>
      </figure>
      <figure class="sitter">
        <InTheFlesh dog={@sitting.sitter}/>
        if @position == 0 { children() }
        <figcaption>"{reign.name_of(@sitting.sitter)}, in the flesh"</figcaption>
      </figure>
      if sittings.size > 1 { <Shelf sittings={sittings} position={edit @position}/> }
    </div>
    <Marking key={@sitting.painter.name} sitting={@sitting} on.mark={@is_corrected = true}/>
  </div>
}

// One set of marks has to explain all of a painter's portraits, so each shows whether it does.
view Shelf(sittings: [Sitting], edit position: Int) {
  <div class="shelf" role="group" aria-label="Portraits to compare">
    for i, sitting in sittings key i {
      name = reign.name_of(sitting.sitter)

      // A dog may sit twice, and two dogs may go by one name.
      alike =
        sittings.count(it => reign.name_of(it.sitter) == name and it.painter == sitting.painter)
      when = if alike > 1 { ", {sitting.year}" } else { "" }
      fits =
        study.unexplained(reign.notes_on(sitting.painter), sitting, reign.game.realm).is_empty()
      <button
        class="plain"
        aria-pressed={i == @position}
        aria-label="{name} by {sitting.painter.surname}{when}"
        on.click={@position = i}
      >
        <PortraitOf sitting={sitting}/>
        <span>
          <bdi>{name}</bdi> {when}
          <small class.fits={fits}>
            if fits { "explained" } else { "unexplained" }
          </small>
        </span>
      </button>
    }
  </div>
}
