// Says that the board is a sample, and has the controls for its clock.
import icons { Icon }
import ../desk
import ../prompts
import ../screens

fn open_own_shop() {
  desk.show_sample(false)
  screens.go_to(if desk.shop.team.barbers.is_empty() { :shop } else { :board })
}

pub view SampleBar() {
  // The day waits while a dialog is open, so that its quotes hold still.
  task play {
    run while desk.is_playing and prompts.open is none

    loop {
      await sleep(400ms)
      desk.play_minute()
    }
  }

  <aside class="sample-bar" aria-label="Sample">
    <p>
      <b>"This is a sample Saturday."</b>
      <span class="wide-only">" Drag the cards, add a walk-in, or let the day play."</span>
    </p>
    <div class="row">
      <button class="small" on.click={desk.toggle_playing()}>
        if desk.is_playing {
          <Icon name={icons.pause}/>"Pause"
        } else {
          <Icon name={icons.play}/>"Play the day"
        }
      </button>
      <button class="small" on.click={desk.skip_ahead(5)}>
        <Icon name={icons.fast_forward}/>"+5 min"
      </button>
      <button class="small" on.click={desk.restart_sample()}>
        <Icon name={icons.rotate_ccw}/>"Start over"
      </button>
      <button class="small own" on.click={open_own_shop()}>"Use it for my shop"</button>
    </div>
  </aside>
}
