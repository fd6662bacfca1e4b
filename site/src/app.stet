import widgets/shortcuts
import widgets/tabs
import widgets/toasts
import widgets/tooltips
import ./desk
import ./dialogs/dialogs { Dialogs }
import ./keys
import ./screens
import ./views/board { Board }
import ./views/masthead { Masthead }
import ./views/notices { Notices }
import ./views/outlook { Outlook }
import ./views/sample_bar { SampleBar }
import ./views/shop_setup { ShopSetup }
import ./views/wall { Wall }

view Page() {
  var listener = shortcuts.Listener()

  <div
    class.on-wall={screens.current is :wall}
    on.keydown={if @listener.press(event, keys.commands) is some(shortcut) { keys.run(shortcut) }}
  >
    <Masthead/>
    if desk.is_sample { <SampleBar/> }
    <main>
      <Notices/>
      <tabs.Panel id="screens">
        match screens.current {
          :board => {
            <Outlook/>
            <Board/>
          }
          :wall => <Wall/>
          :shop => <ShopSetup/>
        }
      </tabs.Panel>
    </main>
    <Dialogs/>
    <toasts.ToastList/>
    <tooltips.Tooltips/>
  </div>
}
