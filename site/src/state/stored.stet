// Where the browser keeps the job, and any job there that couldn't be read.
import page { StorageArea }
import storage
import ../rules/job { Job }
import ../rules/job_file

pub const job_key = "girder-job"

// The slot copies a text that it can't read to here, before it saves over that.
const set_aside_key = "girder-job.unread"

// Only this area outlasts a crash. Older versions of the page saved in the other.
pub const area = StorageArea.unsent
const older_area = StorageArea.local

pub var unread: Text? = find_unread()

live other_tabs = storage.watch(job_key, on.outside_change: @unread = find_unread())

pub fn older_job() -> Job? { job_file.read(try Storage.get(older_area, job_key)) }

fn find_unread() -> Text? {
  for place in [area, older_area] {
    if Storage.get(place, job_key) is some(text) and job_file.read(text) is none { return text }
    if Storage.get(place, set_aside_key) is some(text) { return text }
  }

  none
}

pub fn discard(text: Str) {
  for place in [area, older_area] {
    for name in [job_key, set_aside_key] {
      if Storage.get(place, name) == text { _ = Storage.set(place, name, none) }
    }
  }

  @unread = find_unread()
}
