// The tide, the key to the canal's beads, and the account of the rain.
import ../game
import ../report
import ../rules/tide
import ./steady { Steady }

const chart_width = 120.0

// The chart shows one tide, which ends as the next low water does.
fn chart_x(minute: Int) -> F64 {
  F64((minute - tide.low_minutes).floor_mod(tide.period)) / F64(tide.period) * chart_width
}

fn chart_y(minute: Int) -> F64 { 20 - tide.height(F64(minute)) * 13 }

const curve: Text = List
  .filled_by(32, k => tide.low_minutes + k * (tide.period - 1) / 31)
  .map(minute => "{chart_x(minute).to_fixed(1)},{chart_y(minute).to_fixed(1)}")
  .join(" ")

pub view Tide() {
  live minute = game.latest.minute

  <section class="tide" class.is-low={tide.is_low(@minute)} aria-label="Tide and canal">
    <svg viewBox="0 0 {chart_width} 40" aria-hidden="true">
      <rect x={chart_x(0)} width={chart_width - chart_x(0)} height="40" rx="4"/>
      <polyline points={curve}/>
      <circle cx={chart_x(@minute)} cy={chart_y(@minute)} r="4"/>
    </svg>
    <p>
      <strong>{report.tide_text(@minute)}</strong>
      <span>"Canal {game.latest.canal_percent}% full"</span>
    </p>
    <ul class="key" aria-label="The rings in the canal">
      <li class="for-homes">"Kept for homes"</li>
      <li class="for-fields">"For fields"</li>
      <li class="for-rain">"For rain on the canal"</li>
    </ul>
  </section>
}

const longest_account =
  "99,999,999 m³ of rain = 9,999,999 on the land + 999,999 in channels + 99,999,999 in the sea"

pub view Account() {
  live figures = game.latest

  <Steady longest={longest_account}>
    <p class="account">
      <b>{@figures.fallen.with_commas()}</b>" m³ of rain = "
      <b>{@figures.on_land.with_commas()}</b>" on the land + "
      <b>{@figures.in_channels.with_commas()}</b>" in channels + "
      <b>{@figures.in_sea.with_commas()}</b>" in the sea"
    </p>
  </Steady>
}
