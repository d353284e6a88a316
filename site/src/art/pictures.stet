// Whole pictures: a painting in its frame, and a dog as it really is.
import ../rules/breeding { Coat }
import ../rules/houses { Painter }
import ../rules/judging { Portrait }
import ../rules/looks { Looks }
import ../words
import ./anatomy
import ./spaniel { Spaniel }
import ./studios { Backdrop, Cushion, Finery, Yard }

// `children` is drawn over the paint.
pub view Painting(portrait: Portrait, name: Str, coat: Coat, children: view()) {
  live label = "{name}, by {portrait.painter.surname}: {words.describe(portrait.looks)}"

  <span class="picture frame frame-{portrait.painter.name}">
    <svg viewBox="0 0 240 300" role="img" aria-label={@label}>
      <Backdrop painter={portrait.painter}/>
      <Spaniel looks={portrait.looks} coat={coat}>
        <Finery painter={portrait.painter} looks={portrait.looks}/>
      </Spaniel>
      <rect width="240" height="300" fill="url(#varnish)"/>
      children()
    </svg>
  </span>
}

pub view InTheYard(looks: Looks, name: Str, coat: Coat) {
  <span class="picture flesh">
    <svg
      viewBox="0 0 240 300"
      role="img"
      aria-label="{name}, in the flesh: {words.describe(looks)}"
    >
      <Yard/>
      <Spaniel looks={looks} coat={coat} is_alive={true}>
        <path
          d={anatomy.neckline(looks)}
          fill="none"
          stroke="#7a4a26"
          stroke-width="6"
          stroke-linecap="round"
        />
      </Spaniel>
    </svg>
  </span>
}

// A dog that doesn't exist, such as the Queen's standard or the year's fashion.
pub view Ideal(looks: Looks, title: Str, coat: Coat, color: Literal) {
  <span class="picture frame">
    <svg viewBox="0 0 240 300" role="img" aria-label="{title}: {words.describe(looks)}">
      <rect width="240" height="300" fill={color}/>
      <circle cx="120" cy="112" r="104" fill="#fff" opacity=".16"/>
      <Cushion color="#5b2a6e"/>
      <Spaniel looks={looks} coat={coat}/>
    </svg>
  </span>
}

// A painter's backdrop, with nobody in front of it yet.
pub view EmptyCanvas(painter: Painter) {
  <span class="picture frame frame-{painter.name}">
    <svg viewBox="0 0 240 300" aria-hidden="true">
      <Backdrop painter={painter}/>
      <rect width="240" height="300" fill="url(#varnish)"/>
      <text
        x="112"
        y="208"
        text-anchor="middle"
        font-size="150"
        font-style="italic"
        fill="#fff"
        opacity=".6"
      >
        "?"
      </text>
    </svg>
  </span>
}
