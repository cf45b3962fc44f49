// The shelf's part of the panel, and the dialogs for saving and renaming a cup.
import browser
import icons { Icon }
import widgets/dialog
import ../cabin
import ../design { Design }
import ../grid
import ../shelf { Refusal, Shelved }
import ../sketch
import ./session
import ./shelving { Naming }

const saving_title = "Save this cup to the shelf"

pub view Shelf() {
  live ranked = shelving.shelf.ranked()

  <section id="shelf" class="shelf" tabindex="-1" aria-labelledby="shelf-title">
    <header>
      <h2 id="shelf-title">"Shelf"</h2>
      if session.status.cup == :own {
        <button class="small" on.click={session.ask_to_save_own_cup()}>
          <Icon name={icons.bookmark_plus}/>"Save to shelf"
        </button>
      }
    </header>
    if shelving.trouble is some(trouble) { <p class="warning" role="alert">{trouble}</p> }
    if @ranked.is_empty() {
      <p class="muted">"Save My cup here to keep it, with its score, while you try other ideas."</p>
    } else {
      <ol>
        for cup in @ranked { <Place cup={cup}/> }
      </ol>
    }
  </section>
}

view Place(cup: Shelved) {
  // On a phone the picture may be a long way above the shelf.
  fn choose() {
    session.send(:choose(cup.cup()))
    Window.scroll_into_view("picture")
  }

  <li>
    <button
      class="plain choice"
      aria-current={session.status.cup.shelf_id() == cup.id}
      on.click={choose()}
    >
      <Sketch cup={cup.design.value}/>
      <span class="name">{cup.name}</span>
      <small class="score">
        if cup.score is some(score) {
          "{score.drunk} drunk, {score.held} held, {score.floating} floating"
        } else {
          "No score yet"
        }
      </small>
    </button>
    <button
      class="ghost icon small"
      aria-label="Rename {cup.name}"
      data-tip="Rename"
      on.click={shelving.ask_to_rename(cup)}
    >
      <Icon name={icons.text_cursor_input}/>
    </button>
    <button
      class="ghost icon small"
      aria-label="Remove {cup.name}"
      data-tip="Remove"
      on.click={shelving.ask_to_remove(cup.id, cup.name)}
    >
      <Icon name={icons.trash}/>
    </button>
  </li>
}

view Sketch(cup: Design) {
  // A large drawing is slow to go over, and a shelved one never changes, so that's done just once.
  var patches = sketch.patches(cup)

  <svg class="sketch" viewBox="0 0 {grid.width} {grid.height}" aria-hidden="true">
    for patch in @patches { <path class="coat-{patch.coat.name}" d={patch.path}/> }
    <circle cx={F64(cup.lip.x)} cy={F64(cup.lip.y)} r={F64(cabin.lip_radius) + 1.5}/>
  </svg>
}

pub view NameDialog(naming: Naming) {
  var typed = match naming {
    :new_cup(_) => shelving.shelf.suggested_name()
    :shelved_cup(_, name) => name
  }

  <dialog.Dialog class="naming" aria-labelledby="naming" on.close={shelving.stop_naming()}>
    <form on.submit={shelving.give_name(@typed, session.status.log.lines)}>
      <h2 id="naming">
        match naming {
          :new_cup(_) => "{saving_title}"
          :shelved_cup(_, name) => "Rename {name}"
        }
      </h2>
      <label>
        "Name"
        <input autofocus autocomplete="off" value={edit @typed} on.mount={element.select()}/>
      </label>
      if shelving.refusal is some(refusal) {
        <p class="warning" role="alert">{refusal.reason()}</p>
      }
      <footer>
        <button type="button" on.click={shelving.stop_naming()}>"Cancel"</button>
        <button class="primary">"Save"</button>
      </footer>
    </form>
  </dialog.Dialog>
}

pub view ObjectionDialog(objection: Refusal) {
  <dialog.Dialog class="naming" aria-labelledby="objection" on.close={shelving.close_objection()}>
    <form on.submit={shelving.close_objection()}>
      <h2 id="objection">{saving_title}</h2>
      <p class="warning" role="alert">{objection.reason()}</p>
      <footer><button class="primary" autofocus>"Close"</button></footer>
    </form>
  </dialog.Dialog>
}
