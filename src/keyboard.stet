// Takes keys from the terminal as they come, and holds them until the editor is ready for them.
//
// A terminal that's closed throws away what hasn't been read, and the editor may be busy for
// seconds. So the keys are read on a thread of their own. A signal only ends that reading, and the
// editor stops when it has handled them all.
import cores
import io
import screen_io { ScreenIo }
import tasks
import extra/tui

const paste_start = "\x1b[200~"
const read_size = 65_536

// How long to go on reading after a signal, for keys that were sent just before it.
const last_call = 50ms

const changes = tasks.Notify.new()

pub locked port Keyboard = Backlog { add, close, is_closed, take_next, take_typing }

default Keyboard = Backlog.new()

pub type Backlog {
  bytes: List<u8> = [],
  taken: Size = 0,            // The editor has had this many of them.
  is_in_paste: Bool = false,  // The terminal has marked the next bytes as pasted.
  has_ended: Bool = false,
}

pub fn Backlog.new() -> Backlog { Backlog {} }

fn Backlog.add(edit self, bytes: [u8]) {
  // The last few that were taken may be the first of a paste's mark.
  done = max(@taken - paste_start.size, 0)
  @bytes.remove_range(0, done)
  @taken -= done
  @bytes.extend(bytes)
  changes.wake_all()
}

fn Backlog.close(edit self) {
  @has_ended = true
  changes.wake_all()
}

fn Backlog.is_closed(self) -> Bool { @has_ended }

// Returns one key, so that those after it stay here for `take_typing`, or else more of a marked
// paste. It's none if nothing has come yet.
fn Backlog.take_next(edit self, max_bytes: Size) -> ScreenIo.read? {
  waiting = @bytes[@taken..].first_items(max_bytes)
  if waiting.is_empty() {
    return if @has_ended { :closed } else { none }
  }

  pasted = if @is_in_paste { waiting.find_or_end('\x1b') } else { 0 }
  next = @take(if pasted > 0 { pasted } else { first_key_size(waiting) })
  @is_in_paste = pasted > 0 or @bytes[..@taken].ends_with(paste_start)
  :bytes(next)
}

// A key that has only partly arrived goes a byte at a time.
fn first_key_size(bytes: [u8]) -> Size {
  if bytes.starts_with(paste_start) { return paste_start.size }
  var parser = tui.InputParser.new(bytes.size)
  parser.push(bytes)
  if parser.next() is none { 1 } else { parser.last_bytes().size }
}

fn Backlog.take_typing(edit self) -> List<u8> {
  if @is_in_paste { return [] }
  waiting = @bytes[@taken..]
  end = waiting.find_where(byte => byte < ' ' and byte is not '\r' | '\n') else waiting.size
  @take(waiting[..end].trim_partial_char().size)
}

fn Backlog.take(edit self, count: Size) -> List<u8> {
  @taken += count
  copy @bytes[@taken - count..@taken]
}

// Takes the characters, Enters and Backspaces that are waiting right behind the key in hand. If
// they're handled along with it, the letter is read and drawn once for them all.
pub fn typed_ahead() -> List<tui.Event> {
  bytes = Keyboard.take_typing()
  var parser = tui.InputParser.new(bytes.size), events = List<tui.Event>()
  parser.push(bytes)
  while parser.next() is some(event) { events.push(event) }
  events
}

// Fills the backlog until the terminal closes or the task is canceled.
pub fn listen() {
  cores.each(2, core => if core == 1 {
    read_keys()
    tasks.uncanceled(last_call, read_keys)
  })

  Keyboard.close()
}

fn read_keys() {
  while Stdin.read(read_size) is :ok(bytes) { Keyboard.add(bytes) }
}

fn wait_for_end() { _ = changes.wait_until(() => Keyboard.is_closed()) }

// The terminal, with its keys coming from the backlog. Once they've ended nothing more is drawn, so
// a terminal that has stopped taking output can't hold up the rest.
pub data Screen {}

pub Screen is ScreenIo {
  fn read(self, max_bytes: Size) -> ScreenIo.read {
    :ok(next) = changes.wait_for_item(() => Keyboard.take_next(max_bytes)) else return :canceled
    next
  }

  // The terminal's own `draw` can't be canceled once it has begun.
  fn draw(self, text: Str) -> ScreenIo.draw {
    if Keyboard.is_closed() { return :done }

    // If the terminal has gone, the keys are about to end.
    tasks.cancel_when(() => io.write_stdout(text) catch _ {}, wait_for_end)
    :done
  }

  fn write(self, text: Str) {
    if not Keyboard.is_closed() { ScreenIo.write(text) }
  }

  forward size, palette, is_full_screen, hold, release, wait_for_resize, suspend
}
