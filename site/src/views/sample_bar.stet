// Says that the board is a sample, and has the controls for its clock.
import icons { Icon }
import ../desk

pub view SampleBar() {
  <aside class="sample-bar" aria-label="Sample">
    <p>
      <b>"This is a sample Saturday."</b>
      " Drag the cards, and move the clock to see the quotes follow."
    </p>
    <div class="row">
      <button class="small" on.click={desk.skip_ahead(5)}>
        <Icon name={icons.fast_forward}/>"+5 min"
      </button>
      <button class="small" on.click={desk.restart_sample()}>
        <Icon name={icons.rotate_ccw}/>"Start over"
      </button>
    </div>
  </aside>
}
