// The bar along the top.
import icons { Icon }
import widgets/menus
import ./commands
import ./desk
import ./exports/exports { ExportMenu }
import ./files
import ./map/drawing

pub view Header() {
  <header>
    <h1><img src="/logo.svg" alt=""/><span>"Two Lines, One Trench"</span></h1>
    <input
      class="title"
      aria-label="Branch"
      placeholder="Name the branch"
      value={desk.study.title}
      on.change={desk.change(study => study.title = value.trim())}
    />
    <div class="actions">
      <button
        class="ghost icon"
        aria-label="Undo"
        data-tip="Undo"
        disabled={not drawing.can_undo}
        on.click={drawing.undo()}
      >
        <Icon name={icons.undo_2}/>
      </button>
      <button
        class="ghost icon"
        aria-label="Redo"
        data-tip="Redo"
        disabled={not desk.history.can_redo()}
        on.click={desk.redo()}
      >
        <Icon name={icons.redo_2}/>
      </button>
      <button
        class="ghost icon"
        aria-label="How it works"
        data-tip="How it works"
        on.click={commands.run(:help)}
      >
        <Icon name={icons.circle_question_mark}/>
      </button>
      <StudyMenu/>
      <ExportMenu/>
    </div>
  </header>
}

view StudyMenu() {
  var is_opening = false

  <menus.Menu class="ghost">
    view label() { "Study" <Icon name={icons.chevron_down}/> }
    <menus.MenuItem on.click={files.start_blank()}>
      <Icon name={icons.file_plus}/>"New study"
    </menus.MenuItem>
    <menus.MenuItem on.click={@is_opening = true}>
      <Icon name={icons.folder_open}/>"Open a file…"
    </menus.MenuItem>
    <menus.MenuItem on.click={files.save()}>
      <Icon name={icons.download}/>"Save as a file"
    </menus.MenuItem>
    <menus.MenuItem on.click={files.load_example()}>
      <Icon name={icons.map}/>"Load the example"
    </menus.MenuItem>
  </menus.Menu>
  if @is_opening { <files.OpenDialog on.close={@is_opening = false}/> }
}
