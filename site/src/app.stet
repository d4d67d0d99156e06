import widgets/dialog
import widgets/shortcuts
import widgets/toasts
import widgets/tooltips
import ./state/hand
import ./state/history
import ./state/presses  // Its task watches every press on the page.
import ./state/selection
import ./views/editor { AddProvince, ProvinceEditor, WorldSettings }
import ./views/ledger { Ledger, Summary }
import ./views/map { KeyBelowMap, MapView }
import ./views/masthead { Masthead }
import ./views/toolbar { Caption, Toolbar }
import ./views/transport { Transport }

type Shortcut = undo | redo | cancel

view Page() {
  var listener = shortcuts.Listener()
  live commands = [
    shortcuts.Command { id: Shortcut.undo, label: "Undo", keys: "mod+z" },
    shortcuts.Command { id: Shortcut.redo, label: "Redo", keys: "mod+shift+z" },
    shortcuts.Command { id: Shortcut.cancel, label: "Drop the stroke", keys: "escape" },
  ]

  <div class="app dark" on.keydown={if @listener.press(event, @commands) is some(id) { run(id) }}>
    <Masthead/>
    <main class="stage">
      <Toolbar/>
      <MapView/>
      <KeyBelowMap/>
      <Caption/>
      <Transport/>
    </main>
    <aside class="panel">
      if selection.province is some(province) {
        <ProvinceEditor key={province.id} province={province}/>
      }
      <Ledger/>
      <AddProvince/>
      <Summary/>
      <WorldSettings/>
    </aside>
    <dialog.ConfirmDialog/>
    <toasts.ToastList/>
    <tooltips.Tooltips/>
  </div>
}

fn run(shortcut: Shortcut) {
  match shortcut {
    :undo => history.undo_change()
    :redo => history.redo_change()
    :cancel => hand.cancel()
  }
}
