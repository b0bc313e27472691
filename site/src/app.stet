import widgets/dialog
import widgets/toasts
import ./views/panel { Panel }
import ./views/stage { Stage }

view Page() {
  <div class="workshop dark">
    <header>
      <h1>"The Flaw in the Sapphire"</h1>
    </header>
    <main>
      <Stage/>
      <Panel/>
    </main>
    <dialog.ConfirmDialog/>
    <toasts.ToastList/>
  </div>
}
