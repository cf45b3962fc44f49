// The picture of the cabin, and the tools that work on it.
import browser
import icons { Icon }
import shading { vec2 }
import widgets/dialog
import ../hand { Tool }
import ../picture/scene
import ../world { Replacement }
import ./session

// A second finger is ignored while the first is down.
pub view Picture() {
  var pressing: Int? = none

  fn point(event: PointerEvent) {
    size = vec2(F32(max(event.width, 1.0)), F32(max(event.height, 1.0)))
    camera = scene.camera_for(size)
    place = camera.top_left + vec2(F32(event.x), F32(event.y)) / size * camera.size
    if (@pressing else event.id) == event.id { session.send(:point(session.tool, place)) }
  }

  fn press(event: PointerEvent) {
    if event.button != 0 or @pressing is not none { return }
    point(event)
    @pressing = event.id
    session.send(:press)
  }

  fn release(event: PointerEvent) {
    if @pressing != event.id { return }
    @pressing = none
    session.send(:release)
  }

  <div id="picture" class="picture">
    <canvas
      role="img"
      aria-label="A cup and its drink, floating in a space station"
      on.mount={session.draw_on(element)}
      on.pointerdown={press(event)}
      on.pointermove={point(event)}
      on.pointerup={release(event)}
      on.pointercancel={release(event)}
      on.pointerleave={session.send(:point(session.tool, none))}
      // Lifting a finger would otherwise click whichever answer has just appeared under it.
      on.touchend.prevent={}
    ></canvas>
    if session.has_gpu == false { <p class="alert danger">"This page needs WebGPU."</p> }
  </div>
}

fn icon_of(tool: Tool) -> icons.Drawing {
  match tool {
    :squeeze => icons.droplet
    :blow => icons.wind
    :wall => icons.pencil
    :loving => icons.paintbrush
    :shedding => icons.umbrella
    :eraser => icons.eraser
    :lip => icons.smile
  }
}

pub view Toolbar() {
  <div class="tools" role="group" aria-label="Tools">
    for tool in Tool.all {
      <button
        class="ghost tool-{tool.name}"
        aria-pressed={session.tool == tool}
        data-tip={tool.hint}
        data-tip-keys="{Int(tool) + 1}"
        on.click={session.pick_up(tool)}
      >
        <Icon name={icon_of(tool)}/>{tool.title}
      </button>
    }
    <span class="history">
      <button
        class="ghost icon"
        aria-label="Undo"
        data-tip="Undo"
        disabled={not session.status.can_undo}
        on.click={session.send(:undo)}
      >
        <Icon name={icons.undo_2}/>
      </button>
      <button
        class="ghost icon"
        aria-label="Redo"
        data-tip="Redo"
        disabled={not session.status.can_redo}
        on.click={session.send(:redo)}
      >
        <Icon name={icons.redo_2}/>
      </button>
      <button
        class="ghost icon"
        aria-label="Start a new cup"
        data-tip="Start a new cup"
        on.click={session.send(:clear)}
      >
        <Icon name={icons.file_plus}/>
      </button>
    </span>
  </div>
}

// Asks before a cup that the person has drawn, and can't see, is replaced.
pub view Question(replacement: Replacement) {
  <dialog.AlertDialog class="confirm" aria-labelledby="question" on.close={session.send(:keep_cup)}>
    <h2 id="question">
      match replacement {
        :copy_of(:shelved(_, name, _)) => "Replace My cup with a copy of {name}?"
        :copy_of(cup) => "Replace My cup with a copy of the {cup.title()}?"
        :empty_cup => "Replace My cup with an empty cup?"
      }
    </h2>
    <p>"Undo can bring your cup back, but not after a reload."</p>
    <div class="confirm-buttons">
      <button class="primary" autofocus on.click={session.send(:keep_cup)}>"Keep my cup"</button>
      <button class="danger" on.click={session.send(:replace_cup)}>"Replace it"</button>
    </div>
  </dialog.AlertDialog>
}
