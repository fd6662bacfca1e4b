// Says that the board is a sample, and has the controls for its clock.
import icons { Icon }
import ../desk
import ../screens

fn open_own_shop() {
  desk.show_sample(false)
  screens.go_to(if desk.shop.team.barbers.is_empty() { :shop } else { :board })
}

pub view SampleBar() {
  <aside class="sample-bar" aria-label="Sample">
    <p>
      <b>"This is a sample Saturday."</b>
      " Drag the cards, and move the clock to see the quotes follow."
    </p>
    <div class="row">
      <button class="small" on.click={desk.skip_ahead(5)}>
        <Icon name={icons.fast_forward}/>"+5 min"
      </button>
      <button class="small" on.click={desk.restart_sample()}>
        <Icon name={icons.rotate_ccw}/>"Start over"
      </button>
      <button class="small own" on.click={open_own_shop()}>"Use it for my shop"</button>
    </div>
  </aside>
}
