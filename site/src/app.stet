import widgets/tabs
import widgets/toasts
import widgets/tooltips
import ./dialogs/dialogs { Dialogs }
import ./screens
import ./views/board { Board }
import ./views/masthead { Masthead }
import ./views/outlook { Outlook }
import ./views/sample_bar { SampleBar }
import ./views/shop_setup { ShopSetup }

view Page() {
  <div class="page">
    <Masthead/>
    <SampleBar/>
    <main>
      <tabs.Panel id="screens">
        match screens.current {
          :board => {
            <Outlook/>
            <Board/>
          }
          :shop => <ShopSetup/>
        }
      </tabs.Panel>
    </main>
    <Dialogs/>
    <toasts.ToastList/>
    <tooltips.Tooltips/>
  </div>
}
