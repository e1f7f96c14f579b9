// Takes locks from the kernel. A name's lock is the byte at its key in an empty file, so a name can
// be locked before it exists, one descriptor holds many locks, and a run that dies leaves none.
import io
import system { Disk }
import tasks
import ./locks { Lock, Needs, key_of }
import ./names { Name }
import ./permissions

const lock_folder: Text = "{names.state_folder}/locks"

// Linux goes through all of a file's locks to add one, so they're spread over many files.
const file_count = 256

// The kernel can only be asked for a lock without waiting, so a waiter keeps asking.
const longest_pause = 20ms
const quiet_wait = 1s

// The time ran out while another run held this name's lock.
pub data Busy { name: Name }

// The locks are released when this is dropped, so a function that borrows it has them throughout.
pub type Held { pub readonly needs: Needs, files: Map<Int, io.File> }

pub fn acquire(site: io.Folder, needs: Needs, deadline: MonotonicTime) -> Held {
  claim if succeeds { identical(result.needs, needs) }
  claim if succeeds {
    every name in needs.exclusive { was_granted(key_of(name), :exclusive) }
  }

  claim if succeeds {
    every name in needs.shared {
      was_granted(key_of(name), :shared) or was_granted(key_of(name), :exclusive)
    }
  }

  // It never asks for a lock at or below one that it has, and never asks to unlock.
  claim before Disk.lock(_, at, _, mode) {
    mode is :exclusive | :shared
      and not any Disk.lock(_, earlier, _, _) returned :done { earlier >= at }
  }

  permissions.make_folders(site, lock_folder, durable: false)
  var files = Map<Int, io.File>()
  ordered = needs.in_order()
  for at, lock in ordered {
    invariant every done in ordered[..at] {
      was_granted(done.key, if done.is_exclusive { :exclusive } else { :shared })
    }

    number = lock.key % file_count
    if not files.has(number) {
      files[number] = permissions.open_to_write(site, "{lock_folder}/{number}")
    }

    wait_for(lock, files.get(number) else panic("it has been opened"), deadline)
  }

  Held { needs, files }
}

spec fn was_granted(key: Int, wanted: system.Lock) -> Bool {
  any Disk.lock(_, at, count, mode) returned :done { at == key and count == 1 and mode == wanted }
}

fn wait_for(lock: Lock, file: io.File, deadline: MonotonicTime) {
  started = Clock.monotonic()
  var pause = 1ms, has_told = false
  while not try_lock(lock, file) {
    now = Clock.monotonic()
    if now >= deadline { fail Busy { name: lock.name } }
    if not has_told and now - started >= quiet_wait {
      io.print_error("publish: waiting for /{names.to_url_path(lock.name)}")
      has_told = true
    }

    if tasks.sleep(pause) is not :woke { fail file.error(:canceled) }
    pause = min(pause * 2, longest_pause)
  }
}

fn try_lock(lock: Lock, file: io.File) -> Bool {
  match Disk.lock(file.handle, lock.key, 1, if lock.is_exclusive { :exclusive } else { :shared }) {
    :done => true
    :failed(:busy) => false
    :failed(reason) => fail file.error(reason)
  }
}
