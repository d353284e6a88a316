// A real dog's show points, and how they come about. It's only for a dog that the keeper has seen.
import ../reign
import ../rules/show { Exhibit }
import ../words

pub view ShowPoints(exhibit: Exhibit) {
  <p class="show-points">
    <span>
      <b class="large-figure">"{exhibit.show_points(reign.game.realm.standard)}"</b> " show points"
    </span> " "
    <small>
      "{reign.game.points_for(exhibit.dog.looks)} points, {words.deductions(exhibit.deductions)}"
    </small>
  </p>
}
