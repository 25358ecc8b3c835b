// The buttons that lead into a trial, through its runs, and out again.
import icons { Icon }
import widgets/dialog
import ../game
import ../hand
import ../rules/trial { Stage }

fn enter() {
  hand.release()
  game.try_again()
  hand.put_storm_aside()
}

fn leave(brings_works: Bool) {
  game.leave(brings_works)
  hand.take_storm_back()
}

// It's never disabled, since a finger has to press it to learn why there's nothing to try.
pub view TryAgain() {
  live refusal = game.session.refusal_to_try()

  <button
    class="try-again"
    class.is-refused={@refusal is not none}
    data-tip={@refusal?.reason else "Go back to before the last storm, and try other works"}
    on.click={enter() catch why { hand.refuse(why.reason) }}
  >
    <Icon name={icons.history}/>"Try that storm again"
  </button>
}

table next_step(stage: Stage) -> Str {
  :building => "Run"
  :running  => "Stop"
  :finished => "Build again"
}

pub view Controls(stage: Stage) {
  var is_leaving = false

  <div class="trial-controls" role="group" aria-label="Trial">
    <button
      class="primary"
      on.click={if stage == :building { game.run() } else { game.back_to_building() }}
    >
      {next_step(stage)}
    </button>
    <button disabled={stage != :running or game.skip_to_end.running} on.click={game.skip_to_end()}>
      "Skip"
    </button>
    <button on.click={@is_leaving = true}>"Leave"</button>
  </div>
  if @is_leaving { <LeaveQuestion on.close={@is_leaving = false}/> }
}

// It has a third answer, so that Escape doesn't throw the works away.
view LeaveQuestion(on.close) {
  <dialog.Dialog class="leaving" aria-label="Leave the trial" on.close={on.close()}>
    <h2>"Bring these works along?"</h2>
    <p>"Your world is as you left it. The trial's works can take the place of its own."</p>
    <footer>
      <button class="ghost" on.click={on.close()}>"Stay"</button>
      <button on.click={leave(false)}>"Leave without them"</button>
      <button class="primary" on.click={leave(true)}>"Bring them along"</button>
    </footer>
  </dialog.Dialog>
}
