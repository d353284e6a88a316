// Each house's pedigree: its matches, and the family tree of its latest litter.
import widgets/tabs
import ../reign
import ../rules/breeding { Dog }
import ../rules/houses { House, all_houses }
import ../rules/kinship
import ../rules/stud_book { Match, Party }
import ../words
import ./ancestry { Ancestry }
import ./dogs { PortraitOf }
import ./scene { Scene }

pub view Pedigrees() {
  var house = House.ours
  live matches = reign.game.book.pedigree(@house)

  <Scene
    title="The pedigrees"
    lead="Every house marries once a year. A match is entered for both families, with the portraits that they exchanged."
    takes_focus={false}
  >
    <tabs.Tabs
      id="houses"
      aria-label="Houses"
      items={all_houses}
      selected={@house}
      on.select={@house = value}
    >
      view label(item) {
        if item == :ours { "{item.title()} (yours)" } else { {item.title()} }
      }
    </tabs.Tabs>
    <tabs.Panel id="houses">
      if @matches.last() is some(latest) {
        <div class="pedigree">
          <ol class="matches">
            for entry in reverse @matches key entry.year {
              <Entry entry={entry} on.visit={@house = value}/>
            }
          </ol>
          <div class="tree">
            <h2>"Forebears of the litter of {latest.year}"</h2>
            <Ancestry entry={latest} generations={3}/>
          </div>
        </div>
      } else {
        <p class="blank">"{@house.title()} has made no match yet."</p>
      }
    </tabs.Panel>
  </Scene>
}

// An entry isn't told whose pedigree it's in, so it can't read differently in another's.
view Entry(entry: Match, on.visit: House) {
  live shared = kinship.shared_in(entry, reign.game.book)

  <li class="entry parchment light">
    <Spouse entry={entry} party={entry.sire} on.visit={on.visit(value)}/>
    <div class="union">
      <h2>"{entry.year}"</h2>
      <p>"had {words.series(entry.puppies.map(puppy => listed(puppy)))}"</p>
      if not @shared.is_empty() {
        <p class="kin">
          <b>"A match of kin,"</b> " through {words.series(@shared.map(dog => listed(dog)))}"
        </p>
      }
    </div>
    <Spouse entry={entry} party={entry.dam} on.visit={on.visit(value)}/>
  </li>
}

view Spouse(entry: Match, party: Party, on.visit: House) {
  <div class="spouse">
    <PortraitOf sitting={entry.sitting_of(party)}/>
    <b>{reign.name_of(party.dog)}</b>
    <button
      class="link"
      aria-label="{party.house.title()}'s pedigree, from {entry.year}"
      on.click={on.visit(party.house)}
    >
      "of {party.house.title()}"
    </button>
  </div>
}

// A birth name keeps its numeral on the same line. A name of the keeper's may need to wrap.
fn listed(dog: Dog) -> Text {
  name = reign.name_of(dog)
  if reign.game.names.given_to(dog) is none { name.replace(" ", "\u{a0}") } else { name }
}
