// The folder that holds a review's decisions and results. Nothing is written anywhere else.
import io
import json
import ./commentary { Commentary }
import ./decisions
import ./exports
import ./inputs { Failure, Inputs }
import ./review { Review }
import ./restoring

// Makes the folder, and keeps other runs out of it until the result is dropped.
pub fn reserve(folder: Path, sources: Inputs) -> io.Lock {
  for path in sources.texts + [sources.commentary, sources.abbreviations] {
    if io.is_within(path, folder) {
      fail Failure { message: "{path.display()} is inside --out, where it could be overwritten" }
    }
  }

  io.make_folders(folder)
  io.lock("{folder}/", 0s) catch io.Error { reason: :busy, .. } {
    fail Failure { message: "{folder.display()} is in use by another review" }
  }
}

// Stale decisions may mean that the wrong file was named, so they're only dropped on request.
pub fn load(folder: Path, work: Frozen<Commentary>, drops_stale: Bool) -> Review {
  path: Path = "{folder}/decisions.json"
  saved = io.read(path) catch io.Error { reason: :missing, .. } {
    refuse_orphaned_results(folder)
    return Review.new(work)
  }

  (queue, stale) = restoring.restore(work, saved) catch json.Error(problem) {
    fail Failure { message: "{path.display()} is damaged: {problem}" }
  }

  for decision in stale {
    Log.line("{decision.wording}, once on line {decision.line}: {decision.reason.message}")
  }

  if not stale.is_empty() and not drops_stale {
    fail Failure {
      message: "the decisions above no longer fit. If these are the right files, add --drop-stale to go on without them",
    }
  }

  queue
}

// With no decisions to make them from, these files would be lost at the first save.
fn refuse_orphaned_results(folder: Path) {
  for name in ["links.csv", "index.txt"] {
    path: Path = "{folder}/{name}"
    if io.exists(path) {
      fail Failure {
        message: "{path.display()} would be overwritten, and there's no decisions.json to make it again. Move it, or choose another folder for --out",
      }
    }
  }
}

// The decisions go first, since the next run can make the other two files from them, and refuses a
// folder that has those alone.
pub fn save(folder: Path, queue: Review) {
  (links, index) = (exports.links_csv(queue), exports.reverse_index(queue))
  io.save("{folder}/decisions.json", decisions.encode(queue))

  // A save that's cut short then leaves no index, and not one that disagrees with the links.
  io.remove("{folder}/index.txt")
  io.save("{folder}/links.csv", links)
  io.save("{folder}/index.txt", index)
}
