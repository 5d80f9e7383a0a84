import widgets/dialog
import widgets/toasts
import ./gallery { Gallery }
import ./ledger { Ledger }
import ./paper { Paper }
import ./playback { Playback }
import ./starters { Starters }
import ./toolbox { Toolbox }

view Page() {
  <main class="desk dark">
    <header>
      <h1>"Ants " <em>"Edit"</em> " Your Drawing"</h1>
      <p>"Draw in scent. They keep the lines that feed them, and cut your corners."</p>
    </header>
    <div class="toolbox"><Toolbox/></div>
    <div class="easel"><Paper/><Playback/></div>
    <div class="starters"><Starters/></div>
    <div class="ledger"><Ledger/></div>
    <div class="gallery"><Gallery/></div>
    <dialog.ConfirmDialog/>
    <toasts.ToastList/>
  </main>
}
