import widgets/toasts
import widgets/tooltips
import ./desk
import ./dialogs/dialogs { Dialogs }
import ./views/board { Board }
import ./views/outlook { Outlook }
import ./wording { clock }

view Page() {
  <div class="page">
    <header class="masthead">
      <h1><span class="pole" aria-hidden="true"></span>"Who's Next"</h1>
      <time class="clock">{clock(desk.now)}</time>
      <button on.click={desk.skip_ahead(5)}>"+5 min"</button>
    </header>
    <main><Outlook/><Board/></main>
    <Dialogs/>
    <toasts.ToastList/>
    <tooltips.Tooltips/>
  </div>
}
