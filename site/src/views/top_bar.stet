import icons { Icon }
import widgets/tabs
import ../state/commands
import ../state/room { Mode }
import ../state/studio
import ./design_menu { DesignMenu }

pub view TopBar() {
  <header class="bar">
    <h1>"Cutting Through Cloth Layers"</h1>
    <tabs.Tabs
      id="modes"
      aria-label="Part of the job"
      items={Mode.all}
      selected={room.mode}
      on.select={room.enter(value)}
    >
      view label(mode) { {mode.label} }
    </tabs.Tabs>
    <div class="actions">
      <DesignMenu/>
      <button
        class="icon ghost"
        aria-label="Undo"
        data-tip="Undo"
        disabled={not commands.can_undo}
        on.click={commands.undo()}
      >
        <Icon name={icons.undo_2}/>
      </button>
      <button
        class="icon ghost"
        aria-label="Redo"
        data-tip="Redo"
        disabled={not studio.can_redo}
        on.click={studio.redo_change()}
      >
        <Icon name={icons.redo_2}/>
      </button>
      <button
        class="icon ghost"
        aria-label="Help"
        data-tip="Help"
        on.click={commands.show_help(true)}
      >
        <Icon name={icons.circle_question_mark}/>
      </button>
    </div>
  </header>
}
