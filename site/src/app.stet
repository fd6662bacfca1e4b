import icons { Icon }
import widgets/toasts
import widgets/tooltips
import ./desk
import ./dialogs/dialogs { Dialogs }
import ./views/board { Board }
import ./views/outlook { Outlook }
import ./views/sample_bar { SampleBar }
import ./wording { clock }

view Page() {
  <div class="page">
    <header class="masthead">
      <h1><span class="pole" aria-hidden="true"></span>"Who's Next"</h1>
      <time class="clock">{clock(desk.now)}</time>
      <div class="history">
        <button
          class="ghost icon"
          aria-label="Undo"
          data-tip="Undo"
          disabled={not desk.can_undo}
          on.click={desk.undo_last()}
        >
          <Icon name={icons.undo_2}/>
        </button>
        <button
          class="ghost icon"
          aria-label="Redo"
          data-tip="Redo"
          disabled={not desk.can_redo}
          on.click={desk.redo_last()}
        >
          <Icon name={icons.redo_2}/>
        </button>
      </div>
    </header>
    <SampleBar/>
    <main><Outlook/><Board/></main>
    <Dialogs/>
    <toasts.ToastList/>
    <tooltips.Tooltips/>
  </div>
}
