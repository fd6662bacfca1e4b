// The buttons on a card, which make the same moves as dragging it.
import icons { Icon }
import widgets/menus { Menu, MenuItem }
import widgets/toasts
import ../desk
import ../prompts { move_card }
import ../rules/card { Card }
import ../rules/columns { Column }

// The move that a card is most likely to need next.
data Shortcut { label: Text, to: Column, is_suggested: Bool = false }

fn shortcut(card: Card) -> Shortcut? {
  if desk.suggestion_for(card.id) is not none {
    return Shortcut { label: "Seat", to: :in_chair, is_suggested: true }
  }

  match card.stage {
    :waiting => Shortcut { label: "Step out", to: :stepped_out }
    :stepped_out(_) => Shortcut { label: "Back", to: :waiting }
    :booked => Shortcut { label: "Arrived", to: :waiting }
    :in_chair(..) => Shortcut { label: "Done", to: :done }
    :done(..) => none
  }
}

pub view CardActions(card: Card) {
  if shortcut(card) is some(next) {
    <div class="actions">
      <button
        class="small"
        class.go={next.is_suggested}
        aria-label="{next.label}: {card.order.name}"
        on.click={move_card(card.id, next.to)}
      >
        {next.label}
      </button>
      <Menu class="small ghost icon" aria-label="More for {card.order.name}">
        view label() { <Icon name={icons.ellipsis}/> }
        <MoreMoves card={card}/>
      </Menu>
    </div>
  }
}

view MoreMoves(card: Card) {
  if card.is_pending() {
    <MenuItem on.click={prompts.show(:seat(card.id))}>"Seat with…"</MenuItem>
    <MenuItem on.click={prompts.show(:step_out(card.id))}>
      if card.stage is :stepped_out(_) { "Agree on a new time…" } else { "Step out…" }
    </MenuItem>
    <MenuItem on.click={prompts.show(:amend(card.id))}>"Edit…"</MenuItem>
  } else {
    <MenuItem on.click={move_card(card.id, :waiting)}>"Back to waiting"</MenuItem>
  }
  <MenuItem class="danger" on.click={remove(card)}>"Remove from the board"</MenuItem>
}

fn remove(card: Card) {
  if desk.change(it => it.remove(card.id)) { toasts.show("{card.order.name} is off the board.") }
}
