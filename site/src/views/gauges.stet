// How a dog, or a picture of one, measures up to the Queen's standard.
import ../reign
import ../rules/looks { Feature, Looks }
import ../words

// A fault of this size fills its half of the track.
const longest_bar = 8

pub view Gauges(looks: Looks, unknown: List<Feature> = []) {
  <dl class="gauges">
    for feature in Feature.all {
      excess = looks.at(feature) - reign.game.realm.standard.at(feature)
      <div>
        <dt>{words.label(feature)}</dt>
        if unknown.has(feature) {
          <dd><span class="track unknown"></span><span class="fault">"unknown"</span></dd>
        } else {
          <dd><Bar excess={excess}/><span class="fault">{words.fault(feature, excess)}</span></dd>
        }
      </div>
    }
  </dl>
}

view Bar(excess: Int) {
  live length = min(excess.abs(), longest_bar) * 50 / longest_bar

  <span class="track">
    <span
      class="bar"
      class.slight={excess.abs() <= 1}
      class.grave={excess.abs() >= 4}
      style.left="{if excess < 0 { 50 - @length } else { 50 }}%"
      style.width="{@length}%"
    ></span>
  </span>
}
