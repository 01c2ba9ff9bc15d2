import cli
import io
import settings
import system
import ./change { Position, Refusal, VolumePath }
import ./history { Session }
import ./image { Damage }
import ./outcome { Verdict }
import ./report
import ./rescue { Rescue }
import ./script
import ./volume as volumes { UnknownSession, Volume }

// A simulated volume that can undo one session's changes and keep everyone else's.
data Options { image: cli.File, command: Command }
  where not (command is :undo(session, options) and options.author == session),
    "the copies need a session other than the one that's undone"

type Command =
  | format(Format)  // create an empty volume
  | ls  // list every file and folder
  | cat(path: VolumePath)  // print a file
  | write(path: VolumePath, Write)  // replace a file with standard input, or create it
  | truncate(path: VolumePath, size: Size, Author)  // set a file's size
  | mkdir(path: VolumePath, Author)  // create a folder
  // move a folder, or a file, which may replace another
  | mv(from: VolumePath, to: VolumePath, Author)
  | rm(path: VolumePath, Author)  // remove a file, or a folder and all that's in it
  | run(Author)                   // make all the changes in a script on standard input, or none
  | sessions                      // list the sessions, and how much of each has expired
  // reverse a session's changes, and list the conflicts; needs --partial if any have expired
  | undo(session: Text, Undo)
  // set the most space that the history may take; needs --expire if it takes more than that now
  | limit(size: SizeText, Limit)

type SessionName = Text where not it.is_empty(), "can't be empty"
type SizeText = Text where parse_size(it) is not none, "has to be a size, such as 4096 or 64M"

data Format {
  history: SizeText = "64M",  // the most space that the history may take
}

data Author {
  session: SessionName,  // who is making the change
}

data Write {
  session: SessionName,  // who is making the change
  at: Size?,             // overwrite from this offset, and keep the rest
  append: Bool,          // add to the end
} where at is none or not append, "--at and --append can't be used together"

data Undo {
  dry_run: Bool,           // say what would happen, and change nothing
  partial: Bool,           // go ahead even if some changes have expired, which may lose data
  verbose: Bool,           // also list the changes that are reversed
  originals: VolumePath?,  // save what can't be put back in this new folder
  author: SessionName?,    // who is saving it
} where (originals is none) == (author is none), "--originals and -s have to be used together"

data Limit {
  expire: Bool,  // go ahead even if the history takes more than SIZE, and lose what doesn't fit
}

Options is cli.Cli { image as "IMAGE", command as "COMMAND" }
Format is cli.Cli { history as "--history SIZE" }
Author is cli.Cli { session as "-s --session NAME" }
Write is cli.Cli { session as "-s --session NAME", at as "--at OFFSET" }

Undo is cli.Cli {
  dry_run as "-n --dry-run",
  verbose as "-v --verbose",
  originals as "--originals FOLDER",
  author as "-s --session NAME"
}

fn parse_size(text: Str) -> Size? { Size.of(try settings.SizeBase.binary.parse_size(text)) }

fn size_of(text: SizeText) -> Size { parse_size(text) else panic("it was checked") }

fn Write.position(self) -> Position {
  if @at is some(offset) { :offset(offset) } else if @append { :end_of_file } else { :whole_file }
}

// What has expired can't be put back, so reversing the rest may destroy the only copy that's left.
fn Undo.is_dry_run(self, verdict: Verdict) -> Bool {
  @dry_run or (verdict is :incomplete and not @partial)
}

fn update<E>(image: Path, session: Str, work: fn(edit Volume) fails E) {
  var volume = Volume.open(image, :read_write)
  author = volume.history().session(session)
  work(edit volume)
  commit_and_warn(volume, author)
}

// Every command that changes a volume ends with this. If it has made changes for a session,
// `author` is that session as it was before them.
fn commit_and_warn(take volume: Volume, author: Session?) {
  warnings = report.warnings(volume.history(), author, volume.has_dropped_history)
  volume.commit()
  for warning in warnings { io.print_error("undofs: warning: {warning}") }
}

// Input is read before the volume is locked, and lists are printed after it's released, so that the
// commands in a pipeline don't wait for each other.
fn run(image: Path, command: Command) -> u8 {
  match command {
    :format(options) => volumes.format(image, size_of(options.history))
    :ls => print_view(image, volume => report.listing(volume.tree()))
    :cat(path) => {
      var volume = Volume.open(image, :read_only)
      io.with_stdout(emit => volume.read(path, emit))
    }
    :write(path, options) => {
      data = io.read_stdin()
      update(
        image,
        options.session,
        (edit volume) => volume.write(options.session, path, options.position(), data),
      )
    }
    :truncate(path, size, author) => apply(image, author, :truncate(path, size))
    :mkdir(path, author) => apply(image, author, :make_folder(path))
    :mv(from, to, author) => apply(image, author, :move(from, to))
    :rm(path, author) => apply(image, author, :remove(path))
    :run(author) => run_script(image, author.session, io.read_stdin())
    :sessions => print_view(image, volume => report.sessions(volume.history()))
    :undo(session, options) => return undo(image, session, options)
    :limit(size, options) => set_limit(image, size_of(size), options.expire)
  }

  0
}

data LimitTooLow { used: Size, limit: Size }

fn set_limit(image: Path, limit: Size, may_expire: Bool) {
  // Without --expire, the history that's saved has all that it had.
  claim before Volume.commit(saved) {
    may_expire or any Volume.open() returned opened { saved.history().has_all_of(opened.history()) }
  }

  // It commits once, with the new limit and no change or undo.
  claim if succeeds { Volume.commit returned _ }
  claim Volume.commit.calls.size <= 1
  claim before Volume.commit(_) { last Volume.set_limit(_, size) returned _ and size == limit }
  claim Volume.apply never called and Volume.undo never called

  var volume = Volume.open(image, :read_write)
  used = volume.history().space_used()
  if used > limit and not may_expire { fail LimitTooLow { used, limit } }
  volume.set_limit(limit)
  commit_and_warn(volume, author: none)
}

fn undo(image: Path, session: Str, options: Undo) -> u8 {
  done = undo_and_describe(image, session, options)
  print(done.text)
  if done.is_dry_run {
    print("This was a dry run, so nothing has changed.\n")
    if not options.dry_run { io.print_error("undofs: {report.needs_partial}") }
  }

  done.verdict.exit_code
}

data UndoReport { text: Text, verdict: Verdict, is_dry_run: Bool }

fn undo_and_describe(image: Path, session: Str, options: Undo) -> UndoReport {
  claim if options.dry_run { Volume.commit never called }

  // Without --partial, nothing is saved unless every change of the session was there to be undone.
  claim before Volume.commit(_) {
    options.partial
      or (last Volume.undo returned outcome and outcome.changes.size == outcome.session.count)
  }

  // An undo that's reported has been committed, and only its copies are in that commit with it.
  claim if succeeds
      and not options.dry_run
      and (options.partial or result.verdict is not :incomplete) {
    Volume.commit returned _
  }

  claim before Volume.commit(_) { last Volume.undo(_, name) returned _ and name == session }
  claim Volume.undo.calls.size <= 1 and Volume.commit.calls.size <= 1
  claim before Volume.apply(_, name, action) {
    options.author == name and action is :make_folder(_) | :make_copy(_, _, _)
  }

  // With --originals, nothing is committed until all the copies that were planned have been made.
  claim before Volume.commit(_) {
    options.originals is none
      or (last rescue.plan returned planned
        and last Volume.save_copies(_, _, saved) returned _
        and saved == planned)
  }

  claim if succeeds {
    last Volume.undo returned outcome and result.verdict == outcome.verdict()
  }

  var volume = Volume.open(image, if options.dry_run { :read_only } else { :read_write })
  outcome = volume.undo(session)
  plan = if options.originals is some(folder) {
    rescue.plan(outcome, volume.tree(), folder)
  } else {
    Rescue {}
  }

  text =
    report.undo(outcome, volume.tree(), volume.history(), options.verbose) + report.copies(plan)
  verdict = outcome.verdict()
  is_dry_run = options.is_dry_run(verdict)
  if not is_dry_run {
    author = options.author.map(name => volume.history().session(name))
    if options.author is some(name) { volume.save_copies(name, plan) }
    commit_and_warn(volume, author)
  }

  UndoReport { text, verdict, is_dry_run }
}

data BadLine { number: Int, message: Text }

fn run_script(image: Path, session: Str, source: [u8]) {
  update(image, session, (edit volume) => {
    for index, line in source.lines() {
      number = index + 1
      parsed = script.parse_line(line) catch mistake {
        fail BadLine { number, message: mistake.message }
      }

      step = parsed else continue
      run_step(edit volume, session, step) catch Refusal(refused) {
        fail BadLine { number, message: report.refusal(refused) }
      }
    }
  })
}

fn run_step(edit volume: Volume, session: Str, step: script.Step) {
  match step {
    :write(path, position, text) => volume.write(session, path, position, text)
    :act(action) => volume.apply(session, action)
  }
}

fn apply(image: Path, author: Author, action: change.Action) {
  update(image, author.session, (edit volume) => volume.apply(author.session, action))
}

fn print_view(image: Path, view: fn(Volume) -> Text) {
  text = view(Volume.open(image, :read_only))
  print(text)
}

fn print(text: Str) { io.with_stdout(emit => emit(text)) }

fn main() -> u8 {
  options = cli.read<Options>("undofs") catch e { return cli.report(e) }
  run(options.image.path(), options.command) catch failure {
    message = match failure {
      io.Error(error) => error.unquoted()
      Refusal(refused) => report.refusal(refused)
      UnknownSession(unknown) => "there's no session named {report.quoted(unknown.name)}"
      BadLine(line) => "line {line.number}: {line.message}"
      LimitTooLow(low) => report.needs_expire(low.used, low.limit)
      Damage(damage) => "{options.image.text()}: {report.damage(damage)}"
    }

    io.report(1, "undofs: {system.unquoted_line(message)}")
  }
}
