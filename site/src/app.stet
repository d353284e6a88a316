import widgets/dialog
import widgets/tabs
import ./art/studios { Pigments }
import ./reign
import ./rooms { Room }
import ./rules/realm { first_year, jubilee_year }
import ./views/arrival { Arrival }
import ./views/commission { Commission }
import ./views/entering { Entering }
import ./views/jubilee { Jubilee }
import ./views/litter { Litter }
import ./views/notebook { Notebook }
import ./views/offers { Offers }
import ./views/pedigrees { Pedigrees }
import ./views/sidebar { Sidebar }
import ./views/unveiling { Unveiling }
import ./views/wagers { Wagers }
import ./views/welcome { Welcome }

// Every save goes through `reign.save`, which changes no reign but the one that the keeper saw.
claim never uses Storage.set except [reign.save]

view Page() {
  <div id="top" class="dark">
    <Pigments/>
    if reign.has_begun { <Palace key={reign.number}/> } else { <Welcome/> }
    <dialog.ConfirmDialog/>
  </div>
}

view Palace() {
  <header class="masthead">
    <span class="title">"Portrait of a Suitor"</span>
    <tabs.Tabs
      id="rooms"
      class="rooms"
      aria-label="Rooms"
      items={Room.all}
      selected={rooms.current}
      on.select={rooms.enter(value)}
    >
      view label(item) { {item.label} }
    </tabs.Tabs>
    <Calendar/>
    <button class="ghost small" on.click={reign.offer_to_end("Resign your post?", "Yes, resign")}>
      "Resign"
    </button>
  </header>
  <main>
    <tabs.Panel id="rooms">
      // The kennel is only hidden, so that a choice that's half made outlasts a look elsewhere.
      <div hidden={rooms.current != :kennel}><ThisYear key={reign.game.year}/></div>
      if rooms.current == :notebook { <Notebook/> }
      if rooms.current == :pedigrees { <Pedigrees/> }
    </tabs.Panel>
  </main>
}

view ThisYear() {
  var nominee: Int? = none
  live entrant = reign.game.entrant() else @nominee.map(place => reign.game.entrants()[place])

  if reign.game.stage is :jubilee(contest) {
    <Jubilee contest={contest}/>
  } else {
    <div class="kennel">
      <Sidebar entrant={@entrant}/>
      <Business nominee={edit @nominee}/>
    </div>
  }
}

view Business(edit nominee: Int?) {
  match reign.game.stage {
    :commission => <Commission/>
    :unveiling(sitting) => <Unveiling sitting={sitting}/>
    :offers(ours, replies) => <Offers ours={ours} replies={replies}/>
    :arrival(_, entry) => <Arrival suitor={entry.sides(:ours).1.dog}/>
    :litter(court, entry) => <Litter court={court} entry={entry}/>
    :entering => <Entering nominee={edit @nominee}/>
    :entry_unveiling(ours, painter) => <Unveiling sitting={ours.sitting_for(painter)}/>
    :wagers(contest) => <Wagers contest={contest}/>
    :jubilee(_) => {}
  }
}

view Calendar() {
  live years_left = jubilee_year - reign.game.year

  <p class="calendar">
    <strong>"{reign.game.year}"</strong>
    <span class="years" aria-hidden="true">
      for year in first_year..jubilee_year { <span class.past={year <= reign.game.year}></span> }
    </span>
    <small>
      if @years_left == 0 {
        "Jubilee"
      } else {
        "Jubilee in {@years_left.with_noun("year", "years")}"
      }
    </small>
  </p>
}
