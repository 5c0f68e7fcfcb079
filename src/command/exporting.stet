// Writes a job's files to the folder for --export.
part of main

import file_changes { SaveOptions }
import io
import system
import unix { FileControl }
import /src/exports
import /src/files { DiskFile }
import /src/jobs { Job }
import /src/pages { Frames }
import /src/routes { FolderEntry }

// The folder for --export. If the job has checkpoints, what it printed before them has to be kept.
type ExportFolder { path: Path, has_checkpoints: Bool }

// A folder that won't take the files should be found out before hours of work, and not after.
fn prepare_export(options: Options, held: HeldFolder?, has_checkpoints: Bool) -> ExportFolder? {
  path = (try options.export).path()
  {
    io.make_folders(path)
    folder = io.Folder.open_to_edit(path)
    if FileControl.check_write_access_in(folder.handle, "", false) is :failed(reason) {
      fail folder.error("", reason)
    }

    // The new folder may have taken a name that a save needs.
    if held is some(saving) { clear_way_for_saves(saving.path) }
  } catch io.Error(error) {
    fail Failure.write_failed("{error}")
  }

  ExportFolder { path, has_checkpoints }
}

// Writes every file that it can, if the command exports.
fn export(job: Job, destination: ExportFolder?, held: HeldFolder?) {
  folder = destination else return
  disk = job.machine.files.disk
  var count = 0
  for number in exports.order(disk) {
    file = disk[number]
    export_file(folder, held, job.machine.memory, file) catch failure {
      reason: Text = match failure {
        exports.Unfit(unfit) => unfit.message
        io.Error(error) => "{error}"
        Failure(in_use) => in_use.message()
      }

      Log.line("ptc: {system.unquoted_line("couldn't export \"{file.path}\": {reason}")}")
      continue
    }

    count += 1
  }

  io.print_error("ptc: exported {count} {if count == 1 { "file" } else { "files" }}")
  if count < disk.size { fail Failure.export_incomplete }
}

// A link that has the file's name is replaced, and not followed.
fn export_file(destination: ExportFolder, held: HeldFolder?, memory: Frames, file: DiskFile) {
  // Nothing is written under a name that could leave the folder, or over an image that was found.
  claim before file_changes.with_uncommitted_file_in(_, _, _, _) {
    exports.is_one_entry(file.path) and last export_would_lose_image returned false
  }

  // The file only gets its name if every write worked, and success means that it got it.
  claim before file_changes.PendingFile.commit(_) {
    system.OpenFile.resize returned _ and system.OpenFile.write_at never failed
  }

  claim if succeeds { file_changes.PendingFile.commit returned _ }

  exports.check(file)
  path = destination.path
  folder = io.Folder.open_to_edit(path) catch io.Error { reason: :missing, .. } {
    io.Folder.open_or_create(path)
  }

  name = system.decode_file_name(file.path)
  _lock = if name == image_entry(path).name { lock_unless_held(path, held) } else { none }
  if export_would_lose_image(FolderEntry { folder: path, name }) { fail exports.Unfit.over_image }
  if destination.has_checkpoints and has_output(folder, name) { fail exports.Unfit.over_output }

  options = SaveOptions { mode: 0o666, overwrite: :link }
  file_changes.with_uncommitted_file_in(folder, name, options, draft => {
    {
      draft.file.resize(file.size)
      for piece in exports.pieces(memory, file) { draft.file.write_at(piece.start, piece.bytes) }
    } catch reason {
      fail folder.error(name, reason)
    }

    draft.commit()
  })
}

fn has_output(folder: io.Folder, name: Str) -> Bool {
  output = output_file() else return false
  output.size > 0 and folder.stat(name) is some(named) and named.is_same_file(output)
}
