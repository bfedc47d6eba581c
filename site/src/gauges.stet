// The row of figures under the picture, with one gauge below each stretch.
import icons { Icon }
import ./controls
import ./playback
import ./rules/cliff { wide_beach }
import ./rules/forecast { Prospect }
import ./rules/grid { Stretch, stretch_count, stretch_name }
import ./rules/skeleton { buried_in }

pub view Gauges() {
  <ol class="gauges" aria-label="The stretches, from west to east">
    for stretch in 0..stretch_count {
      <Gauge stretch={stretch} prospect={controls.prospects.get(stretch)}/>
    }
  </ol>
}

view Gauge(stretch: Stretch, prospect: Prospect?) {
  live sand = playback.shown.shore.beaches[stretch]
  live buried = buried_in(playback.shown.cliff, stretch)

  <li class.pointed={controls.cursor?.stretch == stretch}>
    <strong>{stretch_name(stretch)}</strong>
    <div class="figures">
      <span
        class="sand"
        data-tip="Loads of sand, now and when the storm comes. {wide_beach} shield the cliff."
      >
        <span class="sr-only">"Sand: "</span>
        "{@sand}"
        if prospect is some(next) {
          "→" <b class.thin={next.sand < wide_beach}>"{next.sand}"</b>
        }
      </span>
      <span class="buried" class.dug-out={@buried == 0} data-tip="Bones still buried here">
        <Icon name={icons.bone}/>
        <span class="sr-only">"Bones buried: "</span>
        "{@buried}"
      </span>
    </div>
    if prospect is some(next) {
      <span class="fate" data-fate={next.fate.name}>{next.fate.title}</span>
    }
  </li>
}
