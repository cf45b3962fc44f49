// The shelf's part of the panel, and the dialog for saving and renaming a cup.
import browser
import icons { Icon }
import widgets/dialog
import ../cabin
import ../design { Design }
import ../grid
import ../shelf { Refusal, Shelved }
import ../sketch
import ./session
import ./shelving { Naming, Prompt }

const saving_title = "Save this cup to the shelf"

pub view Shelf() {
  live ranked = shelving.shelf.ranked()

  <section id="shelf" class="shelf" tabindex="-1" aria-labelledby="shelf-title">
    <header>
      <h2 id="shelf-title">"Shelf"</h2>
      if session.status.cup == :own {
        <button class="small" on.click={session.ask_to_save_own_cup()}>
          <Icon name={icons.bookmark_plus}/>"Save to shelf"
        </button>
      }
    </header>
    if shelving.refusal_on_shelf is some(refusal) { <Reason refusal={refusal}/> }
    if @ranked.is_empty() {
      <p class="muted">"Save My cup here to keep it, with its score, while you try other ideas."</p>
    } else {
      <ol>
        for cup in @ranked { <Place cup={cup}/> }
      </ol>
    }
  </section>
}

view Place(cup: Shelved) {
  // On a phone the picture may be a long way above the shelf.
  fn choose() {
    session.send(:choose(cup.cup()))
    Window.scroll_into_view("picture")
  }

  <li>
    <button
      class="plain choice"
      aria-current={session.status.cup.shelf_id() == cup.id}
      on.click={choose()}
    >
      <Sketch cup={cup.design.value}/>
      <span class="name">{cup.name}</span>
      <small class="score">
        if cup.score is some(score) {
          "{score.drunk} drunk, {score.held} held, {score.floating} floating"
        } else {
          "No score yet"
        }
      </small>
    </button>
    <button
      class="ghost icon small"
      aria-label="Rename {cup.name}"
      data-tip="Rename"
      on.click={shelving.ask_to_rename(cup)}
    >
      <Icon name={icons.text_cursor_input}/>
    </button>
    <button
      class="ghost icon small"
      aria-label="Remove {cup.name}"
      data-tip="Remove"
      on.click={shelving.ask_to_remove(cup.id, cup.name)}
    >
      <Icon name={icons.trash}/>
    </button>
  </li>
}

view Sketch(cup: Design) {
  // A large drawing is slow to go over, and a shelved one never changes, so that's done just once.
  var patches = sketch.patches(cup)

  <svg class="sketch" viewBox="0 0 {grid.width} {grid.height}" aria-hidden="true">
    for patch in @patches { <path class="coat-{patch.coat.name}" d={patch.path}/> }
    <circle cx={F64(cup.lip.x)} cy={F64(cup.lip.y)} r={F64(cabin.lip_radius) + 1.5}/>
  </svg>
}

view Reason(refusal: Refusal) {
  <p class="warning" role="alert">{refusal.reason()}</p>
}

// ## The dialog

pub view Dialog(prompt: Prompt) {
  match prompt {
    :ask_name(naming, refusal) => <NameDialog naming={naming} refusal={refusal}/>
    :refuse(refusal) => {
      <Frame title={saving_title} on.submit={shelving.close_prompt()}>
        <Reason refusal={refusal}/>
        <footer><button class="primary" autofocus>"Close"</button></footer>
      </Frame>
    }
  }
}

view NameDialog(naming: Naming, refusal: Refusal?) {
  var typed = match naming {
    :new_cup(_) => shelving.shelf.suggested_name()
    :shelved_cup(_, name) => name
  }

  <Frame
    title={if naming is :shelved_cup(_, name) { "Rename {name}" } else { saving_title }}
    on.submit={shelving.give_name(@typed, session.status.log.lines)}
  >
    <label>
      "Name"
      <input autofocus autocomplete="off" value={edit @typed} on.mount={element.select()}/>
    </label>
    if refusal is some(refused) { <Reason refusal={refused}/> }
    <footer>
      <button type="button" on.click={shelving.close_prompt()}>"Cancel"</button>
      <button class="primary">"Save"</button>
    </footer>
  </Frame>
}

view Frame(title: Str, children: view(), on.submit) {
  <dialog.Dialog class="naming" aria-labelledby="prompt" on.close={shelving.close_prompt()}>
    <form on.submit={on.submit()}>
      <h2 id="prompt">{title}</h2>
      children()
    </form>
  </dialog.Dialog>
}
