// The file that a job is kept in.
import io
import ./job { Job }

pub data Failure { message: Text }

// What the file may hold if nobody else has written to it. That's what was last read or saved, and
// what any save since then tried to write, as one that reports a failure may still have happened.
pub type Storage { ours: List<Frozen<List<u8>>> = [] }

// The job is none if there's no such file yet.
pub fn open(path: Path) -> (Storage, Job?) fails Failure {
  source = io.read(path) catch e {
    if e.reason is :missing { return (Storage {}, none) }
    fail Failure { message: e.unquoted() }
  }

  saved = Job.from_json(source) catch e {
    fail Failure { message: "{path.display()} isn't a valid breakdown: {e.reason}" }
  }

  (Storage { ours: [Frozen.of(source)] }, saved)
}

// Replaces the whole file, unless that would overwrite someone else's changes.
pub fn Storage.save(edit self, path: Path, job: Job) fails Failure {
  contents = Frozen.of(job.to_json().into_bytes())
  @ours.push_unique(contents)
  io.update(path, wait: 2s, found => {
    if found is some(bytes) and not @ours.any(known => known.value == bytes) {
      fail Failure { message: "something else has changed the file" }
    }

    contents.value
  }) catch io.Error(e) {
    fail Failure { message: e.unquoted() }
  }

  @ours = [contents]
}
