import icons { Icon }
import widgets/dialog
import widgets/toasts
import ./bench
import ./views/panel { Panel }
import ./views/stage { Stage }
import ./views/tray { Tray }

view Page() {
  var is_tray_open = false

  <div class="workshop dark">
    <header>
      <h1>"The Flaw in the Sapphire"</h1>
      <button class="ghost" aria-label="Tray" on.click={@is_tray_open = true}>
        <Icon name={icons.gem}/>
        "Tray"
        <span class="star-count">"★ {bench.ledger.value.stars()}"</span>
      </button>
    </header>
    <main>
      <Stage/>
      <Panel/>
    </main>
    if @is_tray_open { <Tray on.close={@is_tray_open = false}/> }
    <dialog.ConfirmDialog/>
    <toasts.ToastList/>
  </div>
}
