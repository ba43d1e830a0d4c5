// The folder of --keep and --resume. Beside the spool's two files it has `state`, which a run locks
// while it uses the folder, and which says what the last run left there.
import file_details
import io
import json { Json }
import tasks
import ./attempt { Streams }
import ./input { Input }
import ./log
import ./scratch { ScratchFile }
import ./spool { Spool }

// A run that's killed leaves `in_use`, since it may have forwarded more than it saved.
type State = in_use | closed(Summary)

data Summary { input_size: Size, is_input_whole: Bool, output_size: Size, is_output_exact: Bool }

State is Json {
  tag = :member("repipe")
  is_saved = true
}

// Each state is padded to this size and written over the last, so that a full disk can't refuse it.
const state_size = 256

pub type KeptFolder { path: Path, folder: io.Folder, state: io.File }

pub type Refusal =
  | not_kept
  | in_use
  | unfinished
  | partial_input
  | inexact_output
  | resized(name: Text, was: Size, now: Size)
  | over_limit(size: Int, limit: Size)
  | unusable(io.Error)

pub fn Refusal.reason(self) -> Text {
  match self {
    :not_kept => "repipe didn't keep it"
    :in_use => "another run is using it"
    :unfinished => "its last run didn't finish saving it, so what was forwarded isn't known"
    :partial_input => "its input is partial"
    :inexact_output => "its output may not be exactly what was forwarded"
    :resized(name, was, now) => "the size of its {name} has changed from {was} to {now} bytes"
    :over_limit(size, limit) => "its {size} bytes pass the spool limit of {limit} bytes"
    :unusable(e) => e.unquoted()
  }
}

spec fn are_kept(streams: Streams) -> Bool {
  streams.can_replay() and streams.input().spool.file.is_kept and streams.sent.file.is_kept
}

// Makes the folder, with an empty spool in it.
pub fn create(path: Path) -> (KeptFolder, Streams) {
  claim if succeeds { result.1.forwarded().is_empty() and are_kept(result.1) }
  claim before io.remove_tree(_, _) { file_details.make_folder returned _ }
  claim never uses files except [
    file_details.make_folder,
    io.Folder.open_to_edit,
    io.Folder.create_new,
    io.File.lock,
    io.remove_tree,
    ScratchFile.keep,
    write_state,
  ]

  file_details.make_folder(path, 0o700, durable: false)
  furnish(path) catch e {
    io.remove_tree(path) catch _ {}  // It has nothing yet, and would be in the next run's way.
    fail e
  }
}

fn furnish(path: Path) -> (KeptFolder, Streams) {
  folder = io.Folder.open_to_edit(path)
  state = folder.create_new("state", none, 0o600)
  state.lock()
  write_state(state, :in_use)

  received = Spool.keep(folder, "input", folder.create_new("input", none, 0o600))
  sent = Spool.keep(folder, "output", folder.create_new("output", none, 0o600))
  (KeptFolder { path, folder, state }, Streams.of(Input.of(received, has_ended: false), sent))
}

// Takes up what the last run left, or fails with a Refusal.
pub fn reopen(path: Path, limit: Size) -> (KeptFolder, Streams) {
  // The last run has vouched for both streams, at these very sizes.
  claim if succeeds {
    last read_summary returned summary
      and summary.is_input_whole
      and summary.is_output_exact
      and summary.input_size == result.1.input().spool.size
      and summary.output_size == result.1.sent.size
  }

  claim if succeeds { are_kept(result.1) and result.1.input().has_ended }
  claim if succeeds { result.1.size() <= limit }

  // Nothing is changed but the state, and that only under the lock and after every check.
  claim before read_summary(_) { io.File.lock returned _ }
  claim before write_state(_, state) { state == :in_use }
  claim if fails Refusal(refusal) and refusal is not :unusable(_) { write_state never called }
  claim never uses files except [
    files.read,
    io.Folder.open_to_edit,
    io.Folder.open_to_write,
    io.File.lock,
    io.File.sync,
    ScratchFile.keep,
    write_state,
  ]

  // The folder is marked as in use on the disk, before anything more can be forwarded.
  claim before io.File.sync(file) {
    last write_state(marked, _) returned _ and identical(file, marked)
  }

  claim if succeeds { io.File.sync returned _ }

  {
    folder = io.Folder.open_to_edit(path)
    if not folder.exists("state") { fail Refusal.not_kept }
    state = folder.open_to_write("state", create: false)
    state.lock(wait: 0s) catch io.Error { reason: :busy, .. } { fail Refusal.in_use }

    summary = read_summary(state)
    if not summary.is_input_whole { fail Refusal.partial_input }
    if not summary.is_output_exact { fail Refusal.inexact_output }

    received = reopen_spool(folder, "input", summary.input_size)
    sent = reopen_spool(folder, "output", summary.output_size)
    streams = Streams.of(Input.of(received, has_ended: true), sent)
    if streams.size() > limit { fail Refusal.over_limit(streams.size(), limit) }

    write_state(state, :in_use)
    state.sync()
    (KeptFolder { path, folder, state }, streams)
  } catch io.Error(e) {
    fail Refusal.unusable(e)
  }
}

fn reopen_spool(folder: io.Folder, name: Str, size: Size) -> Spool {
  claim if succeeds { last io.File.size returned found and found == result.size }

  file = folder.open_to_write(name, create: false)
  found = file.size()
  if found != size { fail Refusal.resized(name, size, found) }
  Spool.keep(folder, name, file, size)
}

fn read_summary(file: io.File) -> Summary {
  text = file.read_exact(0, state_size) else fail Refusal.not_kept
  state = json.decode_saved<State>(text) catch _ { fail Refusal.not_kept }
  :closed(summary) = state else fail Refusal.unfinished
  summary
}

fn write_state(file: io.File, state: State) {
  file.write_at(0, "{json.encode(state).pad_end(state_size - 1)}\n")
}

// Empties the folder through its handle, since by now its name may be another run's.
pub fn KeptFolder.remove(take self) {
  is_gone = tasks.uncanceled(forever, () => {
    for name in @folder.list_names() { @folder.remove_tree(name, durable: false) }
    io.remove_folder_if_empty(@path)
  }) catch e {
    return log.say("can't remove {@path.display()}: {e.reason}")
  }

  if not is_gone {
    log.say("can't remove {@path.display()}: it has been moved, or isn't empty")
  }
}

spec fn is_saved(spool: Spool, size: Int) -> Bool {
  spool.is_whole and spool.file.contents == spool.stream and size == spool.stream.size
}

spec fn is_synced(spool: Spool) -> Bool {
  any io.File.sync(file) returned _ { identical(file, spool.file.on_disk) }
}

// Leaves the folder on disk for a later run, and says what's in it.
pub fn KeptFolder.close(take self, streams: Streams) {
  // It only vouches for an input that reached its end, and for files that have all of their
  // streams.
  claim before write_state(file, state) {
    identical(file, @state)
      and state is :closed(summary)
      and (not summary.is_input_whole
        or streams.input().has_ended and is_saved(streams.input().spool, summary.input_size))
      and (not summary.is_output_exact or is_saved(streams.sent, summary.output_size))
  }

  // It doesn't vouch for bytes that a power cut could take.
  claim before write_state(_, _) { is_synced(streams.input().spool) and is_synced(streams.sent) }
  claim never uses files except [
    files.read,
    io.File.sync,
    io.Folder.sync,
    io.sync_parent,
    write_state,
  ]

  summary = summarize(streams) catch e {
    return log.say("can't tell what's kept in {@path.display()}: {e.reason}")
  }

  var is_resumable = summary.is_resumable()
  tasks.uncanceled(forever, () => @commit(streams, summary)) catch e {
    log.say("can't sync {@path.display()}: {e.reason}")
    is_resumable = false
  }

  extent = if summary.is_input_whole { "whole" } else { "partial" }
  verdict = if is_resumable { "resumable" } else { "not resumable" }
  log.say(
    "kept {@path.display()}: input {summary.input_size} bytes ({extent}), "
      + "output {summary.output_size} bytes: {verdict}"
  )
}

fn KeptFolder.commit(self, streams: Streams, summary: Summary) {
  streams.input().spool.file.on_disk.sync()
  streams.sent.file.on_disk.sync()
  @folder.sync()
  io.sync_parent(@path)
  write_state(@state, :closed(summary))
  @state.sync()
}

// A file's size differs from its stream's if a write failed partway, or someone else changed it.
fn summarize(streams: Streams) -> Summary {
  received = streams.input().spool
  input_size = received.file.on_disk.size()
  output_size = streams.sent.file.on_disk.size()
  Summary {
    input_size,
    is_input_whole: streams.input().has_ended and received.is_whole and input_size == received.size,
    output_size,
    is_output_exact: streams.sent.is_whole and output_size == streams.sent.size,
  }
}

fn Summary.is_resumable(self) -> Bool { @is_input_whole and @is_output_exact }
