// How the keeper's honors add up, and what the Queen makes of it all.
import ../reign
import ../rules/contest { Contest }

pub view Reckoning(contest: Contest) {
  live standard = reign.game.realm.standard
  live points = contest.ours.show_points(@standard)
  live taken = contest.wagers.filter(wager => wager.is_taken)

  <dl class="reckoning">
    <div><dt>"{reign.name_of(contest.ours.dog)}'s show points"</dt><dd>"{@points}"</dd></div>
    for wager in @taken {
      (outcome, amount) = settlement(contest.winnings(wager, @standard))
      <div>
        <dt>"{wager.court.title}'s stake of {wager.terms.stake}, {outcome}"</dt>
        <dd>{amount}</dd>
      </div>
    }
    if @taken.is_empty() { <div><dt>"No wagers taken"</dt><dd>"0"</dd></div> }
    <div class="sum">
      <dt>
        if @points + contest.net_winnings(@standard) < 0 {
          "Honors, never below 0"
        } else {
          "Honors"
        }
      </dt>
      <dd>"{contest.honors(@standard)}"</dd>
    </div>
  </dl>
}

table settlement(winnings: Int) -> (Text, Text) {
  ..0  => ("lost twice over", "−{-winnings}")
  0    => ("tied", "0")
  else => ("won", "+{winnings}")
}

// The Queen speaks of the dog and then of the wagers, so that neither is blamed for the other.
pub view Reception(contest: Contest) {
  live standard = reign.game.realm.standard
  live points = contest.ours.show_points(@standard)
  live is_first = contest.place_of(contest.ours, @standard) == 1

  <p class="reception">
    {on_the_dog(@points, @is_first)} " "
    if contest.wagers.any(wager => wager.is_taken) {
      {on_the_wagers(contest.net_winnings(@standard), @points >= 85 or @is_first)}
    } else {
      "She notes that you kept your purse shut."
    }
  </p>
}

table on_the_dog(show_points: Int, is_first: Bool) -> Str {
  94..    | true  => "The Queen weeps, and for once no painter can improve on the dog."
  85..    | true  => "The Queen carries the dog herself, the whole length of the nave."
  85..    | false => "The Queen admires the dog, and thinks that the judges were bribed."
  _       | true  => "The Queen is glad to be unbeaten, in a poor year for spaniels."
  73..=84 | false => "The Queen is content, so long as the dog is seen from its good side."
  55..=72 | false => "The Queen has the dog ride in the second carriage, with the blinds half down."
  _       | _     => "The Queen attends her Jubilee with a portrait on a cushion."
}

table on_the_wagers(net_winnings: Int, is_good_dog: Bool) -> Str {
  ..0 | true  => "Such a dog, she says, deserved a keeper who wagered better."
  ..0 | false => "Then she hears what you lost in wagers, and calls for her salts."
  0   | _     => "Your wagers came to nothing, and she doesn't mention them."
  _   | true  => "Your winnings please her almost as much."
  _   | false => "She allows that you wagered better than you bred."
}
