import icons { Icon }
import widgets/dialog
import widgets/toasts
import ./saves
import ./views/help { Help }
import ./views/panel { Panel }
import ./views/stage { Stage }
import ./views/tray { Tray }

// No handler saves anything except by the methods of the Ledger and the Season, whose claims keep
// looks, cuts and money.
claim never uses Storage.set except [
  saves.play,
  saves.take_out,
  saves.trade,
  saves.move_on,
  saves.note_trading,
]

view Page() {
  var is_tray_open = false
  var is_help_open = false

  <div class="workshop dark">
    <header>
      <h1>"The Flaw in the Sapphire"</h1>
      <button class="ghost" aria-label="Tray" on.click={@is_tray_open = true}>
        <Icon name={icons.gem}/>
        "Tray"
        <span class="star-count">"★ {saves.ledger.stars()}"</span>
      </button>
      <button class="ghost" aria-label="How to play" on.click={@is_help_open = true}>
        <Icon name={icons.circle_question_mark}/><span class="wide-only">"How to play"</span>
      </button>
    </header>
    <main>
      <Stage/>
      <Panel/>
    </main>
    if @is_tray_open { <Tray on.close={@is_tray_open = false}/> }
    if @is_help_open { <Help on.close={@is_help_open = false}/> }
    <dialog.ConfirmDialog/>
    <toasts.ToastList/>
  </div>
}
