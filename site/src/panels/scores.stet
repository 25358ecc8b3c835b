// A trial's three scores, side by side, and what the works that stand would cost.
import extra/data_table
import widgets/dialog
import ../game
import ../hand
import ../report { hours }
import ../rules/land
import ../rules/score { Score, budget }
import ../rules/trial { Stage }
import ./steady { Steady }

pub view Scoreboard(stage: Stage) {
  var shows_table = false

  <section class="scoreboard" aria-label="Scores">
    <div class="progress">
      if stage == :running { <TimeLeft/> } else { <Cost/> }
    </div>
    <ScoreCard name="Before" found={game.scores.before} missing="Working it out…"/>
    <ScoreCard name="Latest" found={game.scores.latest} missing="No run yet"/>
    <ScoreCard name="Best" found={game.scores.best} missing="None yet"/>
    <button class="by-district small" on.click={@shows_table = true}>"By district"</button>
  </section>
  if @shows_table { <ByDistrict on.close={@shows_table = false}/> }
}

const longest_progress = "9,999 of {budget} guilders, over budget"

view Cost() {
  live cost = score.cost(game.session.works())

  <Steady longest={longest_progress}>
    <p class.over-budget={@cost > budget}>
      <b>{@cost.with_commas()}</b>" of {budget} guilders"
      if @cost > budget { ", over budget" }
    </p>
  </Steady>
  <progress aria-label="Cost" value={@cost} max={budget}></progress>
}

view TimeLeft() {
  live span = game.session.trial.map(open => (open.storm.start.minute, open.storm.end()))

  (start, end) = @span else return

  <Steady longest={longest_progress}>
    <p><b>{hours(end - game.latest.minute)}</b>" left to run"</p>
  </Steady>
  <progress aria-label="Run" value={game.latest.minute - start} max={end - start}></progress>
}

view ScoreCard(name: Str, found: Score?, missing: Str) {
  <div class="score">
    <h2>{name}</h2>
    if found is some(scored) {
      <button
        class="link"
        aria-label="Put back {name}'s works"
        on.click={game.put_back(scored.works) catch why { hand.refuse(why.reason) }}
      >
        "Put back"
      </button>
      cost = score.cost(scored.works).with_commas()
      <p>
        <span>"Homes "<b>{hours(scored.tally.homes.sum())}</b></span>
        <span>"Crops "<b>{hours(scored.tally.crops.sum())}</b></span>
        if scored.is_within_budget() {
          <span><b>{cost}</b>" guilders"</span>
        } else {
          <span class="over-budget"><b>{cost}</b>", over budget"</span>
        }
        if scored.works.favored is some(district) {
          <span class="favored">"Favored {land.district_names[district]}"</span>
        }
      </p>
    } else {
      <p class="muted">{missing}</p>
    }
  </div>
}

view ByDistrict(on.close) {
  live columns = [data_table.column("label", "Hours", sortable: false)]
    + [("before", "Before"), ("latest", "Latest"), ("best", "Best")].map(
      ((field, label)) => data_table.column(field, label, sortable: false, numeric: true)
    )
  live table = data_table.table(game.scores.rows(), row => row.id, @columns)

  <dialog.Dialog class="score-table" aria-label="Scores by district" on.close={on.close()}>
    <h2>"Scores by district"</h2>
    <data_table.Table table={@table} label="Scores" cards={false}>
      view cell(row, field) {
        <span class.heading={row.is_heading}>{@table.cell_text(row, field)}</span>
      }
    </data_table.Table>
    <footer><button class="primary" on.click={on.close()}>"Close"</button></footer>
  </dialog.Dialog>
}
