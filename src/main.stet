// rehearse SCRIPT --out DIR
//
// Plays a script through the old logger and the new policy, in DIR/old and DIR/new, and compares
// what they leave.
import cli
import glue
import grants
import io
import system
import ./audit { Accepted, Audited }
import ./history { Violation }
import ./new_logger
import ./old_logger { Settings }
import ./overview
import ./protection
import ./report
import ./rotation { Policy }
import ./script { Event, Level }

// A rehearsal holds the lock only to make two folders, but another program may never release it.
const max_lock_wait = 5s

// README.md says when each of these exit codes is given.
const exit_ok: u8 = 0
const exit_failed: u8 = 1
const exit_refused: u8 = 2
const exit_lost_early: u8 = 3

type FileLimit = Int where it >= 1

// Plays a script of log messages and restarts through the old logger and the new policy, and
// reports which lines survive.
data Options {
  script: cli.File,
  out: cli.File,  // where to make the folders old and new
  old_max_bytes: FileLimit = 1_000_000,  // the old logger closes a file once it has this many bytes
  old_backups: Size = 5,  // how many closed files the old logger keeps
  new_max_bytes: FileLimit?,  // the new policy's limit on a file (default: the old one)
  new_keep_bytes: Size?,  // its limit on all closed files (default: old max bytes x old backups)
  new_keep_days: Size?,  // its limit on a closed file's age (default: none)
  new_keep_error_days: Size = 0,  // a longer limit on the age of a file that holds an ERROR
  protect: Level?,  // fail if a message at this level or above is lost early
}

Options is cli.Cli {
  script as "SCRIPT", out as "--out DIR", protect as "--protect LEVEL"
}

// A rehearsal that's refused has written no logs. One that fails may have left some.
type Failure = refused(Text) | failed(Text)

fn Options.old_settings(self) -> Settings {
  Settings { max_bytes: @old_max_bytes, backups: @old_backups }
}

fn Options.old_room(self) -> Size? { Size.of(try @old_max_bytes.checked_mul(@old_backups)) }

fn Options.new_policy(self) -> Policy {
  keep_bytes = @new_keep_bytes
    else @old_room()
    else fail Failure.refused(
      "the old limits are too large to be a default, so give --new-keep-bytes"
    )

  Policy {
    max_bytes: @new_max_bytes else @old_max_bytes,
    keep_bytes,
    keep_days: @new_keep_days,
    keep_error_days: @new_keep_error_days,
  }
}

// C gets the folder's name as text, and its sandbox doesn't allow a line break in one.
fn check_out_name(name: system.Setting) {
  if name.exact_bytes() != name.bytes or name.has('\n') {
    fail Failure.refused("the --out folder's name has to be UTF-8, with no line break")
  }
}

fn read_script(path: Path) -> List<Event> {
  script.parse(io.read(path)) catch e {
    fail Failure.refused(match e {
      io.Error(error) => "{error}"
      script.InvalidLine(invalid) => "script line {invalid.line_number}: {invalid.problem.message}"
    })
  }
}

fn check_has_messages(events: [Event]) {
  if not events.any(event => event.action is :log(_)) {
    fail Failure.refused("the script has no messages, so --protect has nothing to judge")
  }
}

fn subfolder(out: Path, name: Str) -> Path { "{out}/{name}" }

fn check_missing(path: Path) {
  if io.stat_no_follow(path) is not none { fail io.error(path, :exists) }
}

// Makes the two folders, which have to be new, because the loggers would prune what's in them. The
// lock makes sure that only one of two runs at the same time gets them.
fn make_twin_folders(out: Path) {
  claim before io.stat_no_follow(_) { io.lock returned _ }
  claim if succeeds {
    io.stat_no_follow(subfolder(out, old_logger.folder_name)) returned none
      and io.stat_no_follow(subfolder(out, new_logger.folder_name)) returned none
  }

  old_path = subfolder(out, old_logger.folder_name)
  new_path = subfolder(out, new_logger.folder_name)
  {
    io.make_folders(out)
    _lock = io.lock("{out}/", wait: max_lock_wait)
    check_missing(old_path)
    check_missing(new_path)
    io.make_folders(old_path)
    io.make_folders(new_path)
  } catch e {
    fail Failure.refused("{e}")
  }
}

fn rehearse_old(out: Path, settings: Settings, events: [Event], accepted: [Accepted]) -> Audited {
  {
    writable = grants.writable(out)
    history = old_logger.replay(writable, settings, events)
    audit.check(history, old_logger.terms(settings), accepted, old_logger.stored_files(writable))
  } catch e {
    fail Failure.failed(match e {
      glue.LibraryError(error) => "the old logger failed: {error.message}"
      Violation(violation) => "the old logger {violation.message}"
    })
  }
}

fn rehearse_new(out: Path, policy: Policy, events: [Event], accepted: [Accepted]) -> Audited {
  {
    folder = io.Folder.open_to_edit(subfolder(out, new_logger.folder_name))
    history = new_logger.replay(folder, policy, events)
    audit.check(history, new_logger.terms(policy), accepted, new_logger.stored_files(folder))
  } catch e {
    fail Failure.failed(match e {
      io.Error(error) => "the new logger failed: {error}"
      Violation(violation) => "the new logger {violation.message}"
    })
  }
}

fn print_report(text: Str) {
  io.with_stdout(add => add(text)) catch e { fail Failure.failed("the report is incomplete: {e}") }
}

// Returns false if a protected message was lost early.
fn run(options: Options) -> Bool {
  // No logger starts unless this run has made both folders.
  claim before old_logger.replay(_, _, _) { make_twin_folders returned _ }
  claim before new_logger.replay(_, _, _) { make_twin_folders returned _ }

  // With --protect, it passes just when the verdict does, which is given this run's options.
  claim if succeeds {
    if options.protect is some(level) {
      any protection.judge(_, judged, _, lowest) returned verdict {
        lowest == level
          and judged.terms.limits is :room(_, _, keep_error_days)
          and keep_error_days == options.new_keep_error_days
          and result == verdict.passes()
      }
    } else {
      result
    }
  }

  policy = options.new_policy()
  check_out_name(options.out.setting())
  events = read_script(options.script.path())
  if options.protect is not none { check_has_messages(events) }

  out = options.out.path()
  make_twin_folders(out)
  accepted = audit.accepted_messages(events)
  old_side = rehearse_old(out, options.old_settings(), events, accepted)
  new_side = rehearse_new(out, policy, events, accepted)

  verdict = options.protect.map(lowest => protection.judge(old_side, new_side, accepted, lowest))
  print_report(report.text(overview.of(events), old_side, new_side, accepted, verdict))
  verdict?.passes() else true
}

fn main() -> u8 {
  // The number is spelled out, so that a slip in the constant can't change the claim too.
  claim if run returned false { result == 3 }

  options = cli.read<Options>("rehearse", reject_repeats: true) catch e { return cli.report(e) }
  has_passed = run(options) catch failure {
    return match failure {
      :refused(message) => io.report(exit_refused, "rehearse: {system.unquoted_line(message)}")
      :failed(message) => io.report(exit_failed, "rehearse: {system.unquoted_line(message)}")
    }
  }

  if has_passed { exit_ok } else { exit_lost_early }
}
