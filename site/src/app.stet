// The page's layout.
import widgets/dialog
import widgets/shortcuts { Command }
import widgets/tabs
import widgets/tooltips
import ./cups { Cup }
import ./hand { Tool }
import ./page/autosave
import ./page/panel
import ./page/session
import ./page/shelf_panel
import ./page/shelving
import ./page/stage
import ./shelf_store
import ./world { Order }

// A cup leaves the shelf only when the person has been asked, and says so.
claim before shelf_store.remove(_) { dialog.confirm returned true }

// Nothing goes around the shelf's own ways of writing, whose claims keep each cup as it was saved.
claim never uses Storage.set except [
  shelf_store.add,
  shelf_store.rename,
  shelf_store.write_score,
  shelf_store.remove,
  autosave.save,
]

claim never uses shelf_store.write_score except [shelf_store.give_score]

type Shortcut = give(Order) | pick_up(Tool)

fn all_shortcuts() -> List<Command<Shortcut>> {
  var commands: List<Command<Shortcut>> = [
    Command { id: :give(:sip), label: "Sip", keys: "s" },
    Command { id: :give(:bump), label: "Bump", keys: "b" },
    Command { id: :give(:mop), label: "Mop", keys: "m" },
    Command { id: :give(:undo), label: "Undo", keys: "mod+z" },
    Command { id: :give(:redo), label: "Redo", keys: "mod+shift+z" },
  ]

  for tool in Tool.all {
    commands.push(Command { id: :pick_up(tool), label: tool.title, keys: "{Int(tool) + 1}" })
  }

  commands
}

view Page() {
  var listener = shortcuts.Listener()
  live cup = session.status.cup

  <main
    class="dark"
    on.keydown={match @listener.press(event, all_shortcuts()) {
      some(:give(order)) => session.send(order)
      some(:pick_up(tool)) => session.pick_up(tool)
      none => {}
    }}
  >
    <header>
      <h1>"A Drink Without Gravity"</h1>
      <tabs.Tabs
        id="cups"
        aria-label="Cups"
        items={cups.ready_made + [Cup.own]}
        selected={@cup}
        on.select={session.send(:choose(value))}
      >
        view label(choice) { {choice.title()} }
      </tabs.Tabs>
    </header>
    <tabs.Panel id="cups" class="bench" aria-label={@cup.title()}>
      <p class="lesson">{@cup.lesson()}</p>
      <stage.Picture/>
      <stage.Toolbar/>
    </tabs.Panel>
    <aside>
      <panel.Figures/>
      <panel.Tests/>
      <shelf_panel.Shelf/>
      <panel.Log/>
    </aside>
    if session.status.question is some(replacement) { <stage.Question replacement={replacement}/> }
    if shelving.prompt is some(prompt) { <shelf_panel.Dialog prompt={prompt}/> }
    <dialog.ConfirmDialog/>
    <tooltips.Tooltips/>
  </main>
}
