// The page, which lays out the map and the panels around it.
import widgets/shortcuts
import widgets/toasts
import widgets/tooltips
import ./hand
import ./map
import ./panels/districts
import ./panels/gauges
import ./panels/toolbar

view Page() {
  var keys = shortcuts.Listener()

  <main
    class="dark"
    on.keydown={if @keys.press(event, toolbar.commands) is some(chosen) { toolbar.run(chosen) }}
  >
    <div class="stage">
      <map.MapCanvas/>
      <hgroup>
        <h1>"Lifting Rain to the Sea"</h1>
        <p>"One canal, five districts, and a sluice that opens only at low tide"</p>
      </hgroup>
      <gauges.Tide/>
    </div>
    <div class="dock">
      <districts.Districts/>
      <toolbar.Toolbar/>
      <div class="footnotes"><p class="hint">{hand.hint}</p><gauges.Account/></div>
    </div>
    <toasts.ToastList/>
    <tooltips.Tooltips/>
  </main>
}
