// The file that a job is kept in.
import io
import ./job { Job }

pub data Failure { message: Text }

// What the file may hold if nobody else has written to it. That's what was last read or saved, and
// what any save since then tried to write, as one that reports a failure may still have happened.
// A save that was refused because of someone else's change didn't try.
pub type Storage { ours: List<Frozen<List<u8>>> = [] }

// The job is none if there's no such file yet.
pub fn open(path: Path) -> (Storage, Job?) fails Failure {
  claim never uses files except [files.read]

  // Only a file that's missing starts a new job. One that can't be read, or isn't a job, is
  // refused.
  claim if succeeds {
    match result.1 {
      none =>
        result.0.ours.is_empty() and (io.read(path, _) failed io.Error { reason: :missing, .. })
      some(job) => any io.read(file, _) returned source {
        file == path
          and identical(job, Job.from_json(source))
          and result.0.ours.size == 1
          and result.0.ours[0].value == source
      }
    }
  }

  source = io.read(path) catch e {
    if e.reason is :missing { return (Storage {}, none) }
    fail Failure { message: e.unquoted() }
  }

  saved = Job.from_json(source) catch e {
    fail Failure { message: "{path.display()} isn't a valid breakdown: {e.reason}" }
  }

  (Storage { ours: [Frozen.of(source)] }, saved)
}

// Whether the file can be read, and has just what a save of `job` would write.
pub fn holds(path: Path, job: Job) -> Bool {
  claim never uses files except [files.read]

  // If a pipe or a device has taken the file's place, reading it might never end.
  stat = io.stat(path) catch _ { return false }
  if stat?.kind != :file { return false }

  contents = job.to_json()
  found = io.read(path, max_bytes: contents.size) catch _ { return false }
  found == contents.bytes
}

// Replaces the whole file, unless that would overwrite someone else's changes.
pub fn Storage.save(edit self, path: Path, job: Job) fails Failure {
  claim never uses files except [io.update]
  claim if succeeds {
    any io.update(file, _, _, _) returned _ { file == path }
  }

  claim if succeeds { @ours.size == 1 and @ours[0].value == job.to_json().bytes }

  // It only ever takes as its own what it read, or has tried to write.
  claim every known in @ours { (old @ours).has(known) or known.value == job.to_json().bytes }

  contents = Frozen.of(job.to_json().into_bytes())
  io.update(path, wait: 2s, found => {
    claim if succeeds { result == contents.value }
    claim if found is some(bytes)
        and bytes != contents.value
        and every known in @ours { known.value != bytes } {
      fails
    }

    if found is some(bytes)
        and bytes != contents.value
        and not @ours.any(known => known.value == bytes) {
      fail Failure { message: "something else has changed the file" }
    }

    contents.value
  }) catch io.Error(e) {
    @ours.push_unique(contents)
    fail Failure { message: e.unquoted() }
  }

  @ours = [contents]
}
