// A graph of the last minute's beliefs. Its lines have the ground's colors, so it's also the key.
import ../chart { Place }
import ../history { sample_count }
import ../scene/palette
import ../session

pub view Graph() {
  live samples = session.world.history.samples
  live staircases = Place.all.map(place => history.staircase(@samples, place.id()))
  live loop_times = history.loop_times(@samples)

  <figure class="graph panel">
    <figcaption>"Believed distances, last minute"</figcaption>
    <div class="axis"><span>"∞"</span><span>"8"</span><span>"0"</span></div>
    <svg
      viewBox="0 -16.5 {sample_count + 5} 17"
      preserveAspectRatio="none"
      role="img"
      aria-label="A line for each junction"
    >
      <linearGradient id="levels" gradientUnits="userSpaceOnUse" x1="0" y1="0" x2="0" y2="16">
        for level in 0..=16 {
          color = (palette.levels.get(level) else palette.fog).to_srgb() * 255
          <stop offset={F64(level) / 16.0} stop-color="rgb({color.r} {color.g} {color.b})"/>
        }
      </linearGradient>
      <g transform="scale(1 -1)">
        <path class="loop-times" d={@loop_times} transform="translate(0 8)"/>
        for id, path in @staircases key id { <path class="staircase" d={path}/> }
        <rect class="key" x={sample_count + 1} y="-0.5" width="4" height="17"/>
      </g>
    </svg>
  </figure>
}
