// The page, which lays out the map and the panels around it.
import widgets/shortcuts
import widgets/toasts
import widgets/tooltips
import ./double_press
import ./game
import ./hand
import ./map
import ./panels/districts
import ./panels/gauges
import ./panels/scores
import ./panels/steady { Steady }
import ./panels/toolbar
import ./report

view Page() {
  var keys = shortcuts.Listener()

  <main
    class="dark"
    class.in-trial={game.stage is not none}
    on.keydown={if @keys.press(event, toolbar.commands) is some(chosen) { toolbar.run(chosen) }}
    on.pointerup={double_press.watch(event)}
  >
    <div class="stage">
      <map.MapCanvas/>
      <hgroup>
        if game.stage is some(stage) {
          <h1>"Trial: {stage.name}"</h1>
          <p>"The same storm again. Your own world waits as you left it."</p>
        } else {
          <h1>"Lifting Rain to the Sea"</h1>
          <p>"One canal, five districts, and a sluice that opens only at low tide"</p>
        }
      </hgroup>
      <gauges.Tide/>
    </div>
    <div class="dock">
      <districts.Districts/>
      if game.stage is some(stage) { <scores.Scoreboard stage={stage}/> }
      <toolbar.Toolbar/>
      <div class="footnotes">
        <Steady longest={report.longest_description}><p class="hint">{hand.hint}</p></Steady>
        <gauges.Account/>
      </div>
    </div>
    <double_press.Shield/>
    <toasts.ToastList/>
    <tooltips.Tooltips/>
  </main>
}
