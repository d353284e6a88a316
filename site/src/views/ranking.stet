// The six dogs in their places, each beside the portrait that was sent ahead.
import ../reign
import ../rules/contest { Contest, Placing }
import ./dogs { InTheFlesh, PortraitOf }
import ./show_points { ShowPoints }

const ordinals: List<Text> = ["First", "Second", "Third", "Fourth", "Fifth", "Sixth"]

pub view Ranking(contest: Contest) {
  live placings = contest.ranking(reign.game.realm.standard)

  <ul class="ranking">
    for placing in @placings key placing.exhibit.dog.birth_name {
      <Placed placing={placing} is_shared={@placings.count(it => it.place == placing.place) > 1}/>
    }
  </ul>
}

view Placed(placing: Placing, is_shared: Bool) {
  exhibit = placing.exhibit
  sitting = exhibit.sitting_for(placing.painter)
  portrait = reign.picture(sitting, false)
  promised = exhibit.deductions.show_points(portrait.looks, reign.game.realm.standard)

  <li class.ours={placing.house == :ours}>
    <h3>
      <span class="place">
        "{ordinals[placing.place - 1]}{if is_shared { " equal" } else { "" }}"
      </span>
      " {reign.name_of(exhibit.dog)} of {placing.house.title()}"
    </h3>
    <div>
      <InTheFlesh dog={exhibit.dog}/>
      <ShowPoints exhibit={exhibit}/>
    </div>
    <div>
      <PortraitOf sitting={sitting}/>
      <p class="promised">
        <span><b class="large-figure quiet">"{promised}"</b> " as painted"</span> " "
        <small>"by {placing.painter.surname}"</small>
      </p>
    </div>
  </li>
}
