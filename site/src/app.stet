import widgets/dialog
import widgets/shortcuts
import widgets/toasts
import widgets/tooltips
import ./gallery { Gallery }
import ./help { Help }
import ./keys
import ./ledger { Ledger }
import ./paper { Paper }
import ./playback { Playback }
import ./starters { Starters }
import ./toolbox { Toolbox }

view Page() {
  var listener = shortcuts.Listener()

  <main
    class="desk dark"
    on.keydown={
      if @listener.press(event, keys.commands) is some(shortcut) { keys.run(shortcut, event) }
    }
  >
    <header>
      <h1>"Ants " <em>"Edit"</em> " Your Drawing"</h1>
      <p>"Draw in scent. They keep the lines that feed them, and cut your corners."</p>
    </header>
    <div class="toolbox"><Toolbox/></div>
    <div class="easel"><Paper/><Playback/></div>
    <div class="starters"><Starters/></div>
    <div class="ledger"><Ledger/><Help/></div>
    <div class="gallery"><Gallery/></div>
    <dialog.ConfirmDialog/>
    <toasts.ToastList/>
    <tooltips.Tooltips/>
  </main>
}
