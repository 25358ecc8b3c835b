// The row of tools and controls, and the keys that work them.
import icons { Icon }
import widgets/dialog
import widgets/shortcuts { Command }
import ../game { Pace }
import ../hand
import ../rules/weather { Force }
import ../tools { Tool }
import ./help
import ./trial_bar

pub type Action = choose(Tool) | pause | hurry

pub const commands: List<Command<Action>> = Tool.all.map(tool => Command {
  id: Action.choose(tool),
  label: tool.label,
  keys: "{Int(tool) + 1}",
})
  + [
    Command { id: Action.pause, label: "Pause", keys: "p" },
    Command { id: Action.hurry, label: "Faster", keys: "f" },
  ]

pub fn run(action: Action) {
  match action {
    :choose(tool) => hand.choose(tool)
    :pause => game.toggle_pace(:paused)
    :hurry => game.toggle_pace(:fast)
  }
}

fn start_over() {
  detail = "Your ditches, pumps and meadows will go, and so will any favor, the silt and any trial."
  if await dialog.confirm("Start over?", detail: detail, accept: "Yes, start over") {
    game.start_over()
    hand.take_storm_back()
  }
}

pub view Toolbar() {
  var shows_help = false

  <div class="toolbar">
    <div class="segmented tools" role="group" aria-label="Tool">
      for tool in Tool.all {
        <button
          aria-pressed={hand.tool == tool}
          data-tip={tool.hint}
          data-tip-keys="{Int(tool) + 1}"
          on.click={hand.choose(tool)}
        >
          <ToolIcon tool={tool}/>{tool.label}
        </button>
      }
    </div>
    if game.stage is some(stage) {
      <trial_bar.Controls stage={stage}/>
    } else {
      <WeatherControls/>
      <trial_bar.TryAgain/>
    }
    <div class="controls">
      <PaceButton pace={:paused} label="Pause"><Icon name={icons.pause}/></PaceButton>
      <PaceButton pace={:fast} label="Faster"><Icon name={icons.fast_forward}/></PaceButton>
      <button
        class="ghost icon"
        aria-label="Start over"
        data-tip="Start over"
        on.click={await start_over()}
      >
        <Icon name={icons.rotate_ccw}/>
      </button>
      <button
        class="ghost icon"
        aria-label="How it works"
        data-tip="How it works"
        on.click={@shows_help = true}
      >
        <Icon name={icons.info}/>
      </button>
      if @shows_help { <help.Help on.close={@shows_help = false}/> }
      <dialog.ConfirmDialog/>
    </div>
  </div>
}

view WeatherControls() {
  <div class="weather">
    <select aria-label="Your storm" value={hand.force} on.change={hand.choose_force(value)}>
      for force in Force.all { <option value={force.name}>{force.label}</option> }
    </select>
    <label data-tip="Storms blow in by themselves">
      <input
        type="checkbox"
        role="switch"
        checked={game.session.world.weather.is_wild}
        on.change={game.set_wild(checked)}
      />
      "Wild weather"
    </label>
  </div>
}

view PaceButton(pace: Pace, label: Str, children: view()) {
  <button
    class="ghost icon"
    aria-label={label}
    data-tip={label}
    aria-pressed={game.pace == pace}
    on.click={game.toggle_pace(pace)}
  >
    children()
  </button>
}

view ToolIcon(tool: Tool) {
  match tool {
    :storm => <Icon name={icons.cloud_rain}/>
    :ditch => <Icon name={icons.shovel}/>
    :pump => <Icon name={icons.fan}/>
    :meadow => <Icon name={icons.droplets}/>
    :clear => <Icon name={icons.eraser}/>
  }
}
