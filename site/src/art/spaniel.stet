// Draws a spaniel inside an <svg>. Its colors are in spaniel.css.
import ../rules/breeding { Coat }
import ../rules/looks { Looks }
import ./anatomy

// `children` is whatever the dog wears round its neck.
pub view Spaniel(looks: Looks, coat: Coat, is_alive: Bool = false, children: view()) {
  <g class="spaniel coat-{coat.name}" class.alive={is_alive}>
    <g class="tail"><Fur shape={anatomy.tail(looks)} tone="ground"/></g>
    <Fur shape={anatomy.foreleg(looks, 13)} tone="shadow"/>
    <Fur shape={anatomy.body(looks)} tone="ground"/>
    <path class="patch bare" d={anatomy.saddle(looks)}/>
    <Fur shape={anatomy.haunch(looks)} tone="patch"/>
    <Fur shape={anatomy.hind_paw(looks)} tone="points"/>
    <path class="ground foreleg" d={anatomy.foreleg(looks, 0)}/>
    children()
    <Head looks={looks}/>
    <g class="ear"><Fur shape={anatomy.ear(looks)} tone="patch"/></g>
    <path class="waves" d={anatomy.ear_waves(looks)}/>
  </g>
}

view Fur(shape: Str, tone: Literal) {
  <path class={tone} d={shape}/>
  <path class="sheen" d={shape}/>
}

view Head(looks: Looks) {
  <Fur shape={anatomy.jaw(looks)} tone="points"/>
  <path class="points" d={anatomy.head(looks)}/>
  <path class="patch bare" d={anatomy.mask(looks)}/>
  <path class="sheen" d={anatomy.head(looks)}/>
  <path class="lip" d={anatomy.lip(looks)}/>
  <path class="teeth" d={anatomy.teeth(looks)}/>
  <g class="snout" transform="translate({anatomy.nose_x(looks)} 0)">
    <path class="nose" d="M -14 101 q 12 -5 17 2 q 3 9 -5 13 q -12 -2 -12 -15 Z"/>
    <path class="glint" d="M -9 102 q 5 -2 8 1"/>
    <path class="freckles" d="M -14 122 h .1 M -20 118 h .1 M -21 126 h .1"/>
  </g>
  <Eye radius={anatomy.eye_radius(looks)}/>
}

view Eye(radius: F64) {
  <g transform="translate(129 92) scale({radius / 10.0})">
    <ellipse class="eyebrow" cx="3" cy="-14.5" rx="5" ry="2.4" transform="rotate(-10)"/>
    <g class="eye">
      <ellipse class="white" rx="10.8" ry="10"/>
      <circle class="iris" cx="1.5" r="9"/>
      <circle class="pupil" cx="2.2" r="6"/>
      <circle class="spark" cx="4.5" cy="-3.5" r="2.6"/>
      <circle class="spark" cx="-1.5" cy="4" r="1.1"/>
      <path class="lid" d="M -12.5 2 C -10 -12 7 -14 11 -2"/>
    </g>
  </g>
}

// The dog's outline alone, as if traced in chalk, to lay over a picture.
pub view Tracing(looks: Looks) {
  <g class="tracing">
    for i, edge in anatomy.telling_edges(looks) key i { <path d={edge}/> }
    <circle cx="129" cy="92" r={anatomy.eye_radius(looks) * 1.05}/>
  </g>
}
