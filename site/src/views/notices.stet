// Things that the shop should deal with before it trusts the board.
import ../desk

pub view Notices() {
  if desk.is_unreadable {
    <p class="alert danger" role="alert">
      "The shop that was saved here couldn't be read, so the board has started empty."
    </p>
  }
  if desk.shop.has_leftovers(desk.now) {
    <div class="alert warning">
      <span>
        "The board still has cards or breaks from an earlier day. Clearing them keeps each barber's pace."
      </span>
      <button class="small" on.click={desk.change(it => it.clear_leftovers(desk.now))}>
        "Start a new day"
      </button>
    </div>
  }
}
