import widgets/shortcuts
import widgets/tooltips
import ./state/atlas
import ./state/player
import ./views/editor { ProvinceEditor, WorldSettings }
import ./views/ledger { Ledger, Summary }
import ./views/map { MapView }
import ./views/masthead { Masthead }
import ./views/transport { Transport }

type Shortcut = undo | redo

view Page() {
  var listener = shortcuts.Listener()
  live commands = [
    shortcuts.Command { id: Shortcut.undo, label: "Undo", keys: "mod+z" },
    shortcuts.Command { id: Shortcut.redo, label: "Redo", keys: "mod+shift+z" },
  ]

  <div class="app dark" on.keydown={if @listener.press(event, @commands) is some(id) { run(id) }}>
    <Masthead/>
    <main class="stage">
      <MapView/>
      <p class="caption">{player.stage.caption}</p>
      <Transport/>
    </main>
    <aside class="panel">
      if atlas.selected is some(province) {
        <ProvinceEditor key={province.id} province={province}/>
      }
      <Ledger/>
      <Summary/>
      <WorldSettings/>
    </aside>
    <tooltips.Tooltips/>
  </div>
}

fn run(shortcut: Shortcut) {
  match shortcut {
    :undo => atlas.undo_change()
    :redo => atlas.redo_change()
  }
}
