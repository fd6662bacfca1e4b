// The bar along the top, with the tabs, the clock, and Undo.
import icons { Icon }
import widgets/tabs { Tabs }
import ../desk
import ../prompts
import ../screens { Screen }
import ../wording { clock }

pub view Masthead() {
  <header class="masthead">
    <h1><span class="pole" aria-hidden="true"></span>"Who's Next"</h1>
    <Tabs
      id="screens"
      class="tabs"
      aria-label="Screens"
      items={Screen.all}
      selected={screens.current}
      on.select={screens.go_to(value)}
    >
      view label(screen) { {screen.title} }
    </Tabs>
    <time class="clock">{clock(desk.now)}</time>
    <div class="tools">
      <button
        class="ghost icon"
        aria-label="Undo"
        data-tip="Undo"
        disabled={not desk.can_undo}
        on.click={desk.undo_last()}
      >
        <Icon name={icons.undo_2}/>
      </button>
      <button
        class="ghost icon"
        aria-label="Redo"
        data-tip="Redo"
        disabled={not desk.can_redo}
        on.click={desk.redo_last()}
      >
        <Icon name={icons.redo_2}/>
      </button>
      <button class="ghost icon" aria-label="Help" data-tip="Help" on.click={prompts.show(:help)}>
        <Icon name={icons.circle_question_mark}/>
      </button>
    </div>
  </header>
}
