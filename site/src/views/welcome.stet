// The first screen, which shows the joke and explains the job.
import ../art/pictures { InTheYard, Painting }
import ../reign
import ../rules/chronicle { ReignNumber }
import ../rules/judging { Portrait }
import ../rules/looks { Looks }

const as_painted = Portrait {
  painter: :van_tyke,
  looks: Looks { ears: 12, muzzle: 7, jaw: 2, eyes: 11, brow: 8, figure: 6 },
}

const as_delivered = Looks { ears: 4, muzzle: 5, jaw: 12, eyes: 4, brow: 6, figure: 14 }

pub view Welcome() {
  live suggested = if reign.unplayable is some(save) { "{save.number}" } else { "" }

  <main>
    <hgroup>
      <h1 tabindex="-1" autofocus>"Portrait of a Suitor"</h1>
      <p>"A game of spaniels, dynasties and lies in oil paint"</p>
    </hgroup>
    <div class="pair">
      <figure>
        <Painting portrait={as_painted} name="Pompey" coat={:blenheim}/>
        <figcaption>"What they sent"</figcaption>
      </figure>
      <figure>
        <InTheYard looks={as_delivered} name="Pompey" coat={:blenheim}/>
        <figcaption>"What arrived"</figcaption>
      </figure>
    </div>
    <div class="letter parchment light">
      <h2>"To the Keeper of the Royal Kennel"</h2>
      <p>
        "Our Jubilee is in seven years, and We intend to be seen at it with a perfect spaniel. "
        "You will arrange one match a year with the courts abroad."
      </p>
      <p>
        "They will send portraits. Every painter lies, but each always tells the same lies, so "
        "compare the dog with the picture, and take notes. The puppies will take after the dog."
      </p>
      <p>
        "At the Jubilee you will enter one dog of Our line against five courts' champions. Age and "
        "close breeding count against it. Each court will offer you a wager on the strength of its "
        "portrait, but the judging is in the flesh, and your title hangs on both."
      </p>
      <p class="signature">"Henrietta, Queen at Whitepaw"</p>
      <BeginForm key={@suggested} suggested={@suggested}/>
    </div>
  </main>
}

view BeginForm(suggested: Text) {
  var typed = suggested
  live chosen = ReignNumber.of(@typed.trim().to_int() else 0)
  live is_mistyped = @chosen is none and not @typed.is_blank()
  live trouble: Text? = match reign.replayed {
    :other_rules => "Your saved reign was played under other rules, so it can't be opened."
    :refused_move => "Your saved reign can't be played, since it has a move that the rules refuse."
    :played(_) => if reign.is_unreadable { "Your saved reign couldn't be read." } else { none }
  }

  <form on.submit={if not @is_mistyped { reign.begin(@chosen) }}>
    if @trouble is some(trouble) { <p class="alert warning">{trouble}</p> }
    <button class="primary" disabled={@is_mistyped}>"Take up your post"</button>
    <label>"Reign number" <input inputmode="numeric" placeholder="any" value={edit @typed}/></label>
    <small role="status">
      if @is_mistyped {
        "Give a number from 1 to 999999, or leave it blank."
      } else {
        "Friends who give the same number face the same painters."
      }
    </small>
  </form>
}
