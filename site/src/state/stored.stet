// Where the browser keeps the job, and any job there that couldn't be read.
import storage
import ../rules/job_file

pub const job_key = "girder-job"

// The slot copies a text that it can't read to here, before it saves over that.
const set_aside_key = "girder-job.unread"

pub var unread: Text? = find_unread()

fn find_unread() -> Text? {
  if Storage.get(:local, job_key) is some(text) and job_file.read(text) is none { return text }
  Storage.get(:local, set_aside_key)
}

live other_tabs = storage.watch(job_key, on.outside_change: @unread = find_unread())

pub fn discard(text: Str) {
  for name in [job_key, set_aside_key] {
    if Storage.get(:local, name) == text { _ = Storage.set(:local, name, none) }
  }

  @unread = find_unread()
}
