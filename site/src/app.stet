import icons { Icon }
import site
import uploads
import widgets/dialog
import widgets/menus
import widgets/tabs
import widgets/toasts
import widgets/tooltips
import ./state/commands
import ./state/files
import ./state/screens { Screen }
import ./state/stored
import ./state/work
import ./views/crane_screen { CraneScreen }
import ./views/help { Help }
import ./views/icon_button { IconButton }
import ./views/plan_screen { PlanScreen }
import ./views/sheets { Sheets }

const config = site.Config { base: "./" }

view Page() {
  <div class="app" on.keydown={commands.press(event)}>
    <TopBar/>
    if stored.unread is some(text) { <Unread text={text}/> }
    <main>
      <tabs.Panel id="screens" class="screen">
        match screens.shown {
          :plan => <PlanScreen/>
          :crane => <CraneScreen/>
          :sheets => <Sheets/>
        }
      </tabs.Panel>
    </main>
    <tooltips.Tooltips/>
    <toasts.ToastList/>
    <dialog.ConfirmDialog/>
  </div>
}

view Unread(text: Str) {
  <div class="alert warning unread">
    <span>
      if work.is_example {
        "The job that was saved here couldn't be read, so this is the example."
      } else {
        "Another job that was saved here couldn't be read."
      }
    </span>
    <button class="small" on.click={files.download_unread(text)}>"Download it"</button>
    <button class="small" on.click={files.discard_unread(text)}>"Discard it"</button>
  </div>
}

view TopBar() {
  <header class="top-bar">
    <img src="icon.svg" alt="" width="36" height="36"/>
    <hgroup>
      <h1>"Bridge Girder Crane Positions"</h1>
      <input
        aria-label="Job name"
        placeholder="Name this job"
        value={work.saved.title}
        on.change={work.change(it => it.title = value)}
      />
    </hgroup>
    <tabs.Tabs
      id="screens"
      class="screen-tabs"
      aria-label="Screens"
      items={Screen.all}
      selected={screens.shown}
      on.select={screens.show(value)}
    >
      view label(screen) { {screen.label} }
    </tabs.Tabs>
    <div class="actions"><Actions/></div>
  </header>
}

view Actions() {
  var shows_help = false

  <IconButton
    icon={icons.undo_2}
    label="Undo"
    disabled={not commands.can_undo}
    on.click={commands.undo()}
  />
  <IconButton
    icon={icons.redo_2}
    label="Redo"
    disabled={not work.can_redo}
    on.click={work.step_forward()}
  />
  <menus.Menu class="ghost">
    view label() { "New" }
    <menus.MenuItem on.click={files.start_afresh()}>
      "An empty site, with this crane"
    </menus.MenuItem>
    <menus.MenuItem on.click={files.open_example()}>"The example"</menus.MenuItem>
  </menus.Menu>
  <uploads.FileButton
    class="ghost"
    accept=".json"
    multiple={false}
    on.files={for file in value { files.open(file) }}
  >
    "Open"
  </uploads.FileButton>
  <button class="ghost" on.click={await files.download()}>"Download"</button>
  <IconButton icon={icons.info} label="How it works" on.click={@shows_help = true}/>
  if @shows_help { <Help on.close={@shows_help = false}/> }
}
