// Builds a /proc on the fake disk, in which the program under test is process 4242.
import file_details
import io
import system

pub const own_pid = 4242

fn write(path: Path, contents: Str) { io.save(path, contents) }

pub fn add_thread(pid: Int, id: Int) {
  thread: Path = "/proc/{pid}/task/{id}"
  for folder in ["fd", "fdinfo"] { io.make_folders("{thread}/{folder}") }
  write("{thread}/stat", "{id} (a) b) S 1 1 1 0 -1 4194304 0")
  write("{thread}/children", "")
  write("{thread}/maps", "5600-5700 rw-p 00000000 00:00 0          [heap]\n")
}

pub fn add_process(pid: Int, name: Str, parent: Int = own_pid) {
  add_thread(pid, pid)
  write("/proc/{pid}/comm", "{name}\n")
  children: Path = "/proc/{parent}/task/{parent}/children"
  write(children, "{io.read_text(children)}{pid} ")
}

// `flags` is in octal, as Linux prints it.
pub fn open_file(pid: Int, descriptor: Int, file: Path, flags: Str, thread: Int? = none) {
  folder: Path = "/proc/{pid}/task/{thread else pid}"
  inode = io.stat(file)?.inode else panic("the file is there")
  write("{folder}/fdinfo/{descriptor}", "pos:\t0\nflags:\t{flags}\nmnt_id:\t3\nino:\t{inode}\n")
  file_details.make_symlink(system.any_path(io.real_path(file)), "{folder}/fd/{descriptor}")
}

pub fn close_file(pid: Int, descriptor: Int) {
  for folder in ["fd", "fdinfo"] { io.remove("/proc/{pid}/task/{pid}/{folder}/{descriptor}") }
}
