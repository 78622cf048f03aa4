// Saves a file whose pieces are made on all cores.
import cores
import file_changes
import file_details
import io
import parallel

// Where pieces can't be written while others are being made, they're made this many at a time.
const batch_size = 16

// `next` takes the next job from the source, and `make` turns a job into its piece of the file.
pub inline fn save<Source: Owned + Copy, Job: Owned>(
  path: Path,
  source: Source,
  next: pure fn(edit Source) -> Job?,
  make: pure fn(Job) -> List<u8>,
) {
  // Links, pipes and devices are left to `save_or_print`, which knows what to do with each.
  if is_plain_file(path) {
    var has_begun = false
    {
      file_changes.save_by_writer(path, (edit out) => {
        has_begun = true
        (written, _) = cores.fold_stream(
          source,
          (edit rest) => next(edit rest),
          :in_order,
          out.take(),
          (take job) => make(job),
          (edit writer, take piece) => writer.add(piece),
        )
        out = written
      })
    } catch e {
      if has_begun or e.reason is not :invalid { fail e }
    }

    if has_begun { return }
  }

  io.save_or_print(path, add => {
    var rest = copy source
    loop {
      var jobs = List<Job>()
      while jobs.size < batch_size and next(edit rest) is some(job) { jobs.push(job) }
      for piece in parallel.map(jobs, job => make(job)) { add(piece) }
      if jobs.size < batch_size { return }
    }
  })
}

// A name that's free counts too.
fn is_plain_file(path: Path) -> Bool {
  found = file_details.metadata(path, follow: false) catch _ { return false }
  found.map(details => details.kind is :file) else true
}
