// Starting, opening and downloading whole jobs.
import browser
import json
import widgets/dialog
import widgets/toasts
import ../rules/example
import ../rules/job { Job }
import ../rules/job_file
import ./camera
import ./finishing
import ./screens
import ./stored
import ./work

pub fn start_afresh() {
  replace_with(Job { title: "New job", crane: work.saved.crane, choice: :least_of_chart })
}

pub fn open_example() { replace_with(example.alder_creek) }

pub action open(file: File) {
  queue if running

  if await Files.read_text(file) is some(text) and job_file.read(text) is some(opened) {
    replace_with(opened)
  } else {
    toasts.show("That file isn't a job that this page can read.", kind: :error)
  }
}

action replace_with(next: Job) {
  skip if running

  finishing.before_replacing_job()
  if not work.is_example {
    detail = "This browser keeps one job at a time. Download this one first if you want to keep it."
    if not await dialog.confirm("Replace the open job?", detail: detail, accept: "Replace") {
      return
    }
  }

  work.change(it => it = copy next)
  screens.show(:plan)
  camera.show_all()
}

pub fn download() {
  await finishing.before_download()
  name = if work.saved.title.is_blank() { "Lift plan" } else { work.saved.title.trim() }
  Files.download(File([json.encode(work.saved)], "{name}.json"))
}

pub fn download_unread(text: Str) { Files.download(File([text], "Unreadable job.json")) }

pub action discard_unread(text: Text) {
  skip if running

  question = "Discard the job that couldn't be read?"
  if await dialog.confirm(question, accept: "Discard", is_destructive: true) {
    stored.discard(text)
  }
}
