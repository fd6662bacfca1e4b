// A button that moves a card. Another button often takes its place under the pointer, so the second
// half of a double click is ignored.
pub view MoveButton(on.press, children: view(), ...button) {
  <button type="button" class="small" ... on.click={if event.click_count < 2 { on.press() }}>
    children()
  </button>
}
