// A family tree that branches to the right, from a pair of parents.
import ../reign
import ../rules/stud_book { Match, Party }
import ./dogs { InTheFlesh, PortraitOf }

pub view Ancestry(entry: Match, generations: Int) {
  <ul class="ancestry">
    for party in [entry.sire, entry.dam] key party.dog.birth_name {
      <li>
        <Ancestor entry={entry} party={party}/>
        if generations > 1 and reign.game.book.birth_of(party.dog) is some(birth) {
          <Ancestry entry={birth} generations={generations - 1}/>
        }
      </li>
    }
  </ul>
}

view Ancestor(entry: Match, party: Party) {
  live is_met = reign.game.has_met(party.dog)

  <div class="ancestor">
    if @is_met {
      <InTheFlesh dog={party.dog}/>
    } else {
      <PortraitOf sitting={entry.sitting_of(party)}/>
    }
    <p>
      <b>{reign.name_of(party.dog)}</b>
      <small>"of {party.house.title()}"</small>
      <small>
        if @is_met { "as you saw" } else { "by {party.painter.surname}" }
      </small>
    </p>
  </div>
}
