// A card under each district, with its share of the canal, what the floods have cost it, and the
// switch that favors it.
import ../game
import ../hand
import ../map
import ../report { DistrictReport }
import ./steady { Steady }

const longest_facts = """
  9,999,999 m³ needs ditches and pumps
  Flood meadows: 999,999 m³
  Silt: 20 homes, 99 fields, 99 meadows
  """

pub view Districts() {
  <ul class="districts" aria-label="Districts" style.--land-width="{map.land_width.round()}px">
    for district in game.latest.districts key district.name { <Card district={district}/> }
  </ul>
}

view Card(district: DistrictReport) {
  live given = district.homes_share + district.fields_share
  live whole = max(district.need, 1)
  live is_favored = game.favored == district.id

  <li class="is-{district.status.name}" class.is-favored={@is_favored}>
    <h2>{district.name}</h2>
    <span class="doing">{district.status.label}</span>
    <div class="share" aria-hidden="true">
      <span class="for-homes" style.width="{district.homes_share * 100 / @whole}%"></span>
      <span class="for-fields" style.width="{district.fields_share * 100 / @whole}%"></span>
    </div>
    <Steady longest={longest_facts}>
      <p class="room">
        if district.need > 0 {
          "Room for {@given.with_commas()} of {district.need.with_commas()} m³"
        } else if district.stranded > 0 {
          "{district.stranded.with_commas()} m³ needs ditches and pumps"
        } else {
          "Needs no room"
        }
      </p>
      if district.in_flood_meadows is some(held) {
        <p class="meadows">"Flood meadows: {held.with_commas()} m³"</p>
      }
      <p class="silt">{district.silt_text()}</p>
    </Steady>
    <label class="favor">
      <input
        type="checkbox"
        role="switch"
        aria-label="Favor {district.name}"
        checked={@is_favored}
        on.change={game.toggle_favor(district.id) catch why { hand.refuse(why.reason) }}
      />
      "Favor"
    </label>
  </li>
}
