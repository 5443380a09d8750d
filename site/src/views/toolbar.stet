// The timeline and the row of tools along the bottom, and a line on how to use the chosen tool.
import icons { Drawing, Icon }
import ../crosshair
import ../scene/palette
import ../session
import ../tools { Tool }
import ./notices { Notices }
import ./scrubber { Scrubber }

table icon_for(tool: Tool) -> Drawing {
  :cut               => icons.scissors
  :build             => icons.spline
  :lighthouse        => icons.tower_control
  :parcels           => icons.package
  :restart           => icons.power
  :split_horizon     => icons.volume_x
  :poison_reverse    => icons.skull
  :triggered_updates => icons.zap
  :hold_down         => icons.hourglass
  :sequence_numbers  => icons.list_ordered
  :wash              => icons.eraser
}

pub view Toolbar() {
  live chosen = session.hand.tool
  live hint = if session.is_aiming { crosshair.hint } else { @chosen.hint }

  <footer>
    <p class="hint"><b>"{@chosen.label}. "</b>{@hint}</p>
    <Notices/>
    <Scrubber/>
    <div class="tools panel" role="group" aria-label="Tools">
      for tool in Tool.all {
        tint = palette.of_tool(tool).to_srgb() * 255
        <button
          class="plain"
          aria-label={tool.label}
          aria-pressed={tool == @chosen}
          data-tip={tool.hint}
          data-tip-keys={tool.keys.upper_ascii()}
          data-tip-side="top"
          style.color="rgb({tint.r} {tint.g} {tint.b})"
          on.click={session.choose(tool)}
        >
          <Icon name={icon_for(tool)}/><span>{tool.label}</span>
        </button>
      }
    </div>
  </footer>
}
