// crowns [FILE] [--seed N]
//
// Plays the campaign that's saved in FILE, or starts one.
//
// Rule 12 of NOTES.md says that leaving loses no play. S, q and Q are in `save_or_quit`. Any other
// way of leaving just ends `run_screen`, and then `play` saves.
import cli
import io
import screen_io { ScreenIo }
import sockets
import system { Setting }
import tasks
import terminal
import unix
import extra/term_ui as ui
import ./app { App }
import ./campaign { Campaign }
import ./saves { Slot }
import ./screens/paint { is_typed }
import ./screens/quitting
import ./view

// Crowns by Marriage, a game of dynasties.
data Options {
  file: cli.File?,  // where the campaign is saved, if not in crowns.save
  seed: u64?,       // start the campaign that this number gives
}

Options is cli.Cli { file as "FILE" }

// The limits allow any file, so this says how little is done with that.
claim never uses files except [files.read, io.update, io.save_new]

// A campaign is only written while signals are being caught.
claim before io.update(_, _, _, _) inside sockets.ignore_signals { true }
claim before io.save_new(_, _) inside sockets.ignore_signals { true }

const stop_signals: List<unix.SignalKind> = [:term, :hup, :int, :quit]

// How long the program has to finish after a signal such as SIGTERM.
const time_to_stop = 5s

// No key uses Alt, so Esc and a key right behind it are read as two.
const ui_options = ui.Options { uses_alt: false }

// `has_quit` means that the player left by q or Q, and so has settled what's to be saved. ui.Ending
// can't tell us that, since `run_screen` also calls ui.quit after a signal, and since there's no
// Ending if the terminal fails.
type Stage = playing | asking_to_quit | has_quit

type Sitting { app: App, slot: Slot, stage: Stage = :playing }

// How the screen came to close.
type Closing = quit | interrupted | terminal_failed(reason: LogLine)

// Why a campaign can't be begun.
type Failure { message: LogLine }

fn main() -> u8 {
  options = cli.read<Options>("crowns") catch e { return cli.report(e) }
  var sitting = begin(options) catch failure { return report(failure.message) }

  // The screen catches these while it's up. After that, they mustn't cut the last steps short.
  sockets.ignore_signals(stop_signals, () => play(edit sitting))
}

fn begin(options: Options) -> Sitting {
  file: Setting = if options.file is some(named) { named.setting() } else { "crowns.save" }
  if saves.missing_folder(file) is some(folder) {
    fail Failure { message: "can't start a campaign, as its folder is missing: {folder}" }
  }

  var slot = Slot.new("{file}")
  saved = slot.load() catch e { fail Failure { message: "can't load the campaign: {e}" } }
  if saved is some(game) {
    if options.seed is not none {
      fail Failure { message: "a campaign is already saved there, so name another file for --seed" }
    }

    var app = App.new(game)
    app.return_to_play()
    return Sitting { app, slot }
  }

  var app = App.new(Campaign.new(options.seed else Random.bytes(8).load_le64(0)))
  app.open(:guide(:aim))
  Sitting { app, slot }
}

// Returns the exit status.
fn play(edit sitting: Sitting) -> u8 {
  closing = run_screen(edit sitting)
  if sitting.is_owed_a_save() {
    sitting.slot.save_or_rescue(sitting.app.game) catch mishap { return report("{mishap}") }
  }

  match closing {
    :quit => 0
    :interrupted => 130  // as a shell reports Ctrl-C
    :terminal_failed(reason) => report("can't use the terminal: {reason}")
  }
}

// Nothing is lost to Ctrl-C, a signal or a terminal that has gone away.
fn Sitting.is_owed_a_save(self) -> Bool {
  @stage is not :has_quit and @app.progress is not :unplayed
}

fn run_screen(edit sitting: Sitting) -> Closing {
  (ending, received) = terminal.full_screen(time_to_stop, screen => with ScreenIo = screen.io() {
    ui.run(edit sitting, ui_options, (edit draft, edit provider) => with ui.View = edit provider {
      show(edit draft)

      // A signal is only noticed at a wait, and there's none between keys that arrive together.
      if not tasks.yield_now() { ui.quit() }
    })
  }) catch e {
    return :terminal_failed("{e}")
  }

  // If a signal stopped the program, it exits by that signal once main has returned.
  if received is some(signal) { Signals.exit_with_signal(signal) }

  if ending is :quit and received is none { :quit } else { :interrupted }
}

// The question isn't one of the app's screens, so that it leaves the open one just as it was.
fn show(edit sitting: Sitting) {
  if sitting.stage is :asking_to_quit {
    view.header(sitting.app)
    if quitting.ask() is some(is_yes) {
      if is_yes { sitting.quit() } else { sitting.stage = :playing }
    }
  } else {
    view.show(edit sitting.app)
    save_or_quit(edit sitting)
  }
}

// These keys are handled here because they reach the file. If q can't save, the game stays open.
fn save_or_quit(edit sitting: Sitting) {
  if is_typed('S') { _ = sitting.save() }
  if is_typed('q') and sitting.save() { sitting.quit() }
  if is_typed('Q') {
    if sitting.app.progress is :unsaved { sitting.stage = :asking_to_quit } else { sitting.quit() }
  }
}

fn Sitting.quit(edit self) {
  @stage = :has_quit
  ui.quit()
}

// A signal may arrive along with the key, and doesn't cut this short.
fn Sitting.save(edit self) -> Bool {
  tasks.uncanceled(forever, () => @slot.save(@app.game)) catch e {
    @app.notice = "Not saved: {e}. Q quits without saving."
    return false
  }

  @app.note_saved()
  true
}

fn report(message: LogLine) -> u8 { io.report(1, "crowns: {message}") }
