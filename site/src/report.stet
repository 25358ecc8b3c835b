// The figures and sentences that the panels show.
import fields
import ./rules/land { District, Plot }
import ./rules/polder { Polder }
import ./rules/score { Score }
import ./rules/silt
import ./rules/tide
import ./rules/water { canal_brim }

pub table Status  | label: Str {
  dry             | "Dry"
  cut_off         | "Cut off"
  expecting       | "Rain on the way"
  pumping         | "Pumping"
  rationed        | "Rationed"
  saving_homes    | "Homes first"
  waits_for_homes | "Waits for homes"
  waits_for_tide  | "Waits for the tide"
}

// `stranded` is the water that has no way to the canal, and `in_flood_meadows` is none for a
// district that has none. The last three count plots with silt.
pub data DistrictReport {
  id: District,
  name: Text,
  status: Status,
  need: Int,
  homes_share: Int,
  fields_share: Int,
  stranded: Int,
  in_flood_meadows: Int?,
  silted_homes: Int,
  silted_crops: Int,
  silted_meadows: Int,
}

pub data Report {
  minute: Size,
  canal_percent: Int,
  fallen: Int,
  on_land: Int,
  in_channels: Int,
  in_sea: Int,
  districts: List<DistrictReport>,
}

pub fn Report.new(polder: Polder) -> Report {
  claim result.fallen == polder.water.fallen and result.in_sea == polder.water.sea
  claim result.fallen == result.on_land + result.in_channels + result.in_sea

  water = polder.water
  on_land = land.lowland.sum(plot => silt.standing(plot, water, polder.works))
  drained = polder.network.drained_plots()
  Report {
    minute: polder.minute,
    canal_percent: water.canal * 100 / canal_brim,
    fallen: water.fallen,
    on_land,
    in_channels: water.plots.sum() - on_land + water.canal,
    in_sea: water.sea,
    districts: List.filled_by(
      land.district_count,
      district => on_district(district, polder, drained),
    ),
  }
}

fn on_district(district: District, polder: Polder, drained: Set<Plot>) -> DistrictReport {
  plan = polder.plan
  plots = land.lowland.filter(plot => land.district(plot) == district)
  stranded = plots.filter(plot => not drained.has(plot)).sum(plot => polder.water.plots[plot])
  to_lift = plots.sum(plot => polder.water.plots[plot]) - stranded
  silted = plots.filter(plot => polder.silt.is_stained(plot)).map(land.cover)
  meadows = plots.filter(plot => polder.works.at(plot) == :flood_meadow)
  held = meadows.sum(plot => polder.water.plots[plot])
  DistrictReport {
    id: district,
    name: land.district_names[district],
    status: status(district, polder, to_lift, stranded, meadows),
    need: plan.needs.homes[district] + plan.needs.fields[district],
    homes_share: plan.shares.homes[district],
    fields_share: plan.shares.fields[district],
    stranded,
    in_flood_meadows: if meadows.is_empty() { none } else { held },
    silted_homes: silted.count(cover => cover == :home),
    silted_crops: silted.count(cover => cover.is_crop()),
    silted_meadows: silted.count(cover => cover == :meadow),
  }
}

fn status(
  district: District,
  polder: Polder,
  to_lift: Int,
  stranded: Int,
  meadows: [Plot],
) -> Status {
  (needs, shares) = (polder.plan.needs, polder.plan.shares)
  if to_lift == 0 {
    if needs.homes[district] + needs.fields[district] > 0 { return :expecting }
    if stranded > 0 { return :cut_off }

    // The rain on a flood meadow asks for no room, so it isn't among the needs.
    return if meadows.any(plot => polder.forecast.plots[plot] > 0) { :expecting } else { :dry }
  }

  if polder.lifts.has_topped_up(district) {
    return if needs.homes[district] > 0 { :saving_homes } else { :pumping }
  }

  if shares.homes[district] > 0 { return :saving_homes }
  if needs.homes[district] > 0 { return :waits_for_tide }
  if shares.fields[district] == needs.fields[district] { return :pumping }

  // A share that's too small only slows the pumps while the sluice is shut.
  if shares.fields[district] > 0 {
    return if tide.is_low(polder.minute) { :pumping } else { :rationed }
  }

  // The homes aren't to blame if they left some room, and the favored district's fields took it.
  if polder.plan.favored is some(first) and shares.fields[first] > 0 { return :waits_for_tide }
  if shares.homes.sum() > 0 { :waits_for_homes } else { :waits_for_tide }
}

pub fn DistrictReport.silt_text(self) -> Text {
  counts = [(@silted_homes, "home"), (@silted_crops, "field"), (@silted_meadows, "meadow")]
  parts = counts
    .filter(((count, _)) => count > 0)
    .map(((count, noun)) => count.with_noun(noun, "{noun}s"))
  if parts.is_empty() { "No silt" } else { "Silt: {parts.join(", ")}" }
}

pub fn tide_text(minute: Size) -> Text {
  if tide.is_low(minute) {
    "Sluice open for {hours(tide.low_minutes_left(minute))}"
  } else {
    "Low tide in {hours(tide.minutes_to_next_low(minute))}"
  }
}

pub fn hours(minutes: Int) -> Text {
  "{(minutes / 60).with_commas()} h {(minutes % 60).zero_pad(2)}"
}

// The page keeps room for this, and no other hint is longer.
pub const longest_description = "Nieuwland: flood meadow, 3 steps below the canal, under 99999 mm of water. It has no way to the canal."

// What there is to know about a plot, which is nothing for one that isn't low land.
pub fn describe(plot: Plot, polder: Polder) -> Text? {
  if land.depth(plot) == 0 { return none }
  work = polder.works.at(plot)
  what = if work == :nothing { land.cover(plot).name } else { work.name.replace("_", " ") }
  millimeters = silt.standing(plot, polder.water, polder.works) / 10
  trouble = if work == :pump and not polder.network.pumps().has(plot) {
    " It needs a ditch above the wall."
  } else if not polder.network.drained_plots().has(plot) {
    " It has no way to the canal."
  } else {
    ""
  }

  steps = land.depth(plot).with_noun("step", "steps")
  wetness = if millimeters > 0 { ", under {millimeters} mm of water" } else { "" }
  "{land.district_names[land.district(plot)]}: {what}, {steps} below the canal{wetness}.{trouble}"
}

// ## A trial's scores

pub data Scores { before: Score? = none, latest: Score? = none, best: Score? = none }

// A line of the table of scores. One that isn't a district's heads those that follow it.
pub data ScoreRow {
  id: Text,
  label: Text,
  is_heading: Bool,
  before: Text,
  latest: Text,
  best: Text,
}

pub ScoreRow is fields.Fields

table Measure | label: Str        | has_total: Bool {
  homes       | "Homes flooded"   | true
  crops       | "Crops flooded"   | true
  waits       | "Waited for room" | false
}

fn Measure.of(self, scored: Score) -> List<Int> {
  match self {
    :homes => scored.tally.homes
    :crops => scored.tally.crops
    :waits => scored.tally.waits
  }
}

pub fn Scores.rows(self) -> List<ScoreRow> {
  var rows = List<ScoreRow>()
  for measure in Measure.all {
    rows.push(@row(measure.name, measure.label, true, scored => {
      if measure.has_total { hours(measure.of(scored).sum()) } else { "" }
    }))

    for d, name in land.district_names {
      rows.push(@row("{measure.name}-{d}", name, false, scored => hours(measure.of(scored)[d])))
    }
  }

  rows
}

fn Scores.row(self, id: Str, label: Str, is_heading: Bool, text: fn(Score) -> Text) -> ScoreRow {
  cells = [@before, @latest, @best].map(found => found.map(text) else "")
  ScoreRow { id, label, is_heading, before: cells[0], latest: cells[1], best: cells[2] }
}
