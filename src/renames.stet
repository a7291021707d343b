// Tells a save which folder is its own. `file_trees` builds a hidden folder and then renames it,
// and a disk error gives the same failure before that rename as after it.
import system { OpenFile }
import unix

// Passes every call on to the disk, and keeps open the folder that has been renamed.
pub data RenameWatcher { renamed: OpenFile? = none }

pub RenameWatcher is FileControl {
  fn rename_new_in(
    edit self,
    from_folder: OpenFile,
    from: [u8],
    to_folder: OpenFile,
    to: [u8],
  ) -> FileControl.rename_new_in {
    folder = match Disk.open(from_folder.below(from), :manage, :default) {
      :ok(opened) => opened
      :failed(reason) => return :failed(reason)
    }

    outcome = FileControl.rename_new_in(from_folder, from, to_folder, to)
    if outcome is :done { @renamed = folder }
    outcome
  }

  forward reopen, check_write_access_in, open_append, append, set_crash_log, set_crash_file
  forward make_pipe_in, remove_in, remove_folder_in, swap_in, link_in, symlink_in, any_link_in
  forward chmod_in, chown_in, set_times_in, flock, sync_filesystem, send_to_drive
  forward set_attribute, clone_file
}
