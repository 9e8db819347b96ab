// What the page tests do to a tab, and ask of it.
import json
import test_tabs { BrowserTab, css, open_blank_tab, open_tab }
import ./rules/example
import ./rules/job { Job }

pub const example_verdict = "11 of 12 girders set from 4 positions, in 4 setups"

pub fn open_with(saved: Job) -> BrowserTab {
  tab = open_tab("/")
  tab.store(:unsent, "girder-job", json.encode(saved), is_heard: false)
  tab.reload()
  tab
}

pub fn open_on_touch_screen() -> BrowserTab {
  tab = open_blank_tab()
  tab.add_touch_screen()
  tab.visit("/")
  tab
}

// Gives a file to the page's Open button.
pub fn open_file(tab: BrowserTab, name: Str, contents: [u8]) {
  tab.add_file(name, "application/json", contents)
  tab.type(css("input[type=file]"), name)
}

// Downloads the job, and returns a tab of another browser that has opened the file.
pub fn send_to_colleague(tab: BrowserTab) -> BrowserTab {
  tab.click("Download")
  theirs = open_tab("/", browser: "colleague")
  open_file(theirs, "job.json", tab.downloads()[0].body)
  theirs
}

// Uses the browser's own Print, and closes its dialog.
pub fn print(tab: BrowserTab) {
  tab.set_printing(true)
  tab.set_printing(false)
}

// The ways to leave a field, a form or a tracing. `replace` opens the example, and undoes that.
pub type Exit = print | reload | close | escape | replace | click(button: Text)

// Returns the tab to carry on in, which is a new one after a close.
pub fn leave(tab: BrowserTab, exit: Exit) -> BrowserTab {
  match exit {
    :print => print(tab)
    :reload => tab.reload()
    :close => {
      tab.close()
      return open_tab("/")
    }
    :escape => tab.press("escape")
    :replace => for button in ["New", "The example", "Replace", "Undo"] { tab.click(button) }
    :click(button) => tab.click(button)
  }

  tab
}

pub fn undo_everything(tab: BrowserTab) {
  while tab.is_enabled("Undo") { tab.press_in("Undo", "enter") }
}

// The job that a reload would open.
pub fn saved_job(tab: BrowserTab) -> Job {
  text = tab.stored(:unsent, "girder-job") else return example.alder_creek
  json.try_decode<Job>(text) else panic("the page saved something that isn't a job")
}

// Presses Download, and returns the job in the file.
pub fn downloaded_job(tab: BrowserTab) -> Job {
  tab.click("Download")
  file = tab.downloads().last() else panic("nothing was downloaded")
  json.try_decode<Job>(file.text()) else panic("the file isn't a job")
}

pub fn verdict(tab: BrowserTab) -> Text { tab.texts(css(".verdict")).join("") }

// The notices and the toasts that are on show, without their buttons.
pub fn warnings(tab: BrowserTab) -> List<Text> {
  tab.texts(css("#notices span, [data-kind=error]")).map(text => text.replace("×", "").trim())
}

pub fn point_to(tab: BrowserTab, east: F64, north: F64) { tab.point_at(css("#plan"), east, -north) }

// Leaves the pointer down.
pub fn start_drag(tab: BrowserTab, from: (F64, F64), to: (F64, F64)) {
  point_to(tab, from.0, from.1)
  tab.pointer_down()
  point_to(tab, to.0, to.1)
}

pub fn click_at(tab: BrowserTab, east: F64, north: F64) {
  point_to(tab, east, north)
  tab.pointer_down()
  tab.pointer_up()
}

// Takes up a tool such as "Water", and clicks each corner without ending the outline.
pub fn trace_with(tab: BrowserTab, tool: Str, corners: [(F64, F64)]) {
  tab.click(tool)
  for (east, north) in corners { click_at(tab, east, north) }
}

// Leaves the finger down.
pub fn touch_at(tab: BrowserTab, east: F64, north: F64, finger: Int = 1) {
  tab.finger_down(css("#plan"), east, -north, finger: finger)
}

pub fn tap_at(tab: BrowserTab, east: F64, north: F64) {
  touch_at(tab, east, north)
  tab.finger_up()
}

pub fn choose(tab: BrowserTab, name: Str) {
  tab.press_in(css("#plan [aria-label='{name}']"), "enter")
}

pub fn enter(tab: BrowserTab, label: Str, text: Str) {
  tab.type(label, text)
  tab.press("enter")
}

// Moves these girders together, to an option such as "steps 1 to 4".
pub fn move_to(tab: BrowserTab, names: [Str], steps: Str) {
  tab.click("In order")
  for name in names { tab.click("Tick {name}") }
  tab.type("New step", steps)
  tab.click("Move")
}

pub fn put_creek_first(tab: BrowserTab) { move_to(tab, ["G5", "G6", "G7", "G8"], "steps 1 to 4") }
