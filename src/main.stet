// fit-sticker STICKER FOLDER --cap SIZE
//
// Reads the command line and the sticker, and writes the fitted sticker and its two previews.
import cli
import colors
import cores
import io
import parallel
import settings { SizeBase }
import system
import ./looks { Backgrounds, Level, Rgb, usual_backgrounds }
import ./picture { Picture }
import ./png/chunks
import ./png/decode { decode }
import ./sticker { Refused, Sticker }
import ./trials { Limits }

// Nothing is written unless a sticker has been fitted.
claim before io.save(_, _, _) { sticker.fit returned _ }
claim before io.make_folders(_, _) { sticker.fit returned _ }
claim before io.lock(_, _, _) { sticker.fit returned _ }
claim never uses files except [files.read, io.save, io.make_folders, io.lock]

// `run` makes every save, so its claims cover them all.
claim never uses io.save except [run]
claim never uses io.lock except [run]

claim before run(options) {
  not run called
    and any cli.read<Options>(_, _, _, _, _) returned given { identical(given, options) }
}

// Fits a translucent PNG sticker under a byte cap. It writes the sticker to FOLDER, with previews
// on a light and a dark background.
data Options {
  sticker: cli.File,
  folder: cli.File,
  cap: Cap,  // the most bytes that it may have, such as 5000, 20K (20,000) or 20KiB (20,480)
  max_error: MaxError = 4,  // the most error that's acceptable, in a color channel's 255 steps
  light: Solid?,  // the light background (default: #ffffff)
  dark: Solid?,  // the dark background (default: #1a1a1a)
}

Options is cli.Cli {
  sticker as "STICKER",
  folder as "FOLDER",
  cap as "--cap SIZE",
  max_error as "--max-error LEVEL",
  light as "--light COLOR",
  dark as "--dark COLOR"
}

type MaxError = Level where it >= 0, "can't be negative"
type Solid = colors.Color where it.alpha() == 255, "has to be a solid color"

type Cap { bytes: Int }

Cap is FromText {
  misfit = "must be a size, such as 5000 or 20K"

  fn read(text: Str) -> Cap? { Cap { bytes: try SizeBase.decimal.parse_size(text) } }
}

Cap is Shown {
  fn text(self) -> Text { "{@bytes}" }
}

fn background(chosen: Solid?, usual: Rgb) -> Rgb {
  color = chosen else return usual
  Rgb { red: color.red(), green: color.green(), blue: color.blue() }
}

// Where the output whose name has this ending belongs.
fn Options.output(self, ending: Str) -> Path {
  name = "{stem_of(@sticker.text())}{ending}"
  "{@folder.path()}/{name}"
}

spec fn are_previews_saved(options: Options) -> Bool {
  io.save(options.output(".on-light.png")) returned _
    and io.save(options.output(".on-dark.png")) returned _
}

// Each case holds the message for the user.
type Failure = refused(Text) | bad_input(Text) | write_failed(Text)

fn run(options: Options) {
  // What's fitted is the picture in the artist's file, with the artist's options.
  claim sticker.fit.calls.size <= 1
  claim before sticker.fit(image, limits, backgrounds, _) {
    limits.cap == options.cap.bytes
      and limits.max_error == options.max_error
      and backgrounds.light == background(options.light, usual_backgrounds.light)
      and backgrounds.dark == background(options.dark, usual_backgrounds.dark)
      and any io.read(path, _) returned file {
        path == options.sticker.path() and decode(file) returns shown and shown == image
      }
  }

  // Only the fitted file and its two previews are saved, each under its own name, and the file
  // last.
  claim before io.save(path, contents, _) {
    any sticker.fit(_, _, backgrounds, _) returned fitted {
      (path == options.output(".png") and contents == fitted.file and are_previews_saved(options))
        or (path == options.output(".on-light.png")
          and contents == fitted.preview(backgrounds.light))
        or (path == options.output(".on-dark.png") and contents == fitted.preview(backgrounds.dark))
    }
  }

  claim if succeeds {
    io.save(options.output(".png")) returned _ and are_previews_saved(options)
  }

  // Nothing is saved over the original. The folder comes first, since making it can change where a
  // path leads.
  claim before io.save(path, _, _) { io.is_same_file(path, options.sticker.path()) returned false }
  claim before io.is_same_file(_, _) { io.make_folders returned _ }

  // A lock on any other path could leave an empty file there.
  claim before io.lock(path, _, _) { path == as_folder(options.folder.path()) }

  claim if sticker.fit failed _ { fails Failure.refused(_) }
  claim if fails Failure.refused(_) { sticker.fit failed _ }

  source = options.sticker.path()
  original = read_picture(source, "{options.sticker}")
  limits = Limits { cap: options.cap.bytes, max_error: options.max_error }
  backgrounds = Backgrounds {
    light: background(options.light, usual_backgrounds.light),
    dark: background(options.dark, usual_backgrounds.dark),
  }

  fitted = sticker.fit(original, limits, backgrounds, cores.count()) catch refusal {
    fail Failure.refused("{options.sticker} is refused: {refusal_text(refusal, limits)}")
  }

  outputs = outputs_for(stem_of(options.sticker.text()), fitted, backgrounds)
  save_all(outputs, options.folder.path(), source) catch io.Error(e) {
    fail Failure.write_failed("{e.unquoted()}")
  }

  print_summary(outputs, "{options.folder}", fitted, limits)
}

fn read_picture(source: Path, name: Str) -> Picture {
  file = io.read(source) catch e { fail Failure.bad_input("{e.unquoted()}") }
  (image, has_profile) = (decode(file), chunks.has_color_profile(file)) catch problem {
    fail Failure.bad_input("{name}: {problem.message}")
  }

  if has_profile {
    tell("{name}: its color profile is dropped, and its colors are taken as sRGB")
  }

  image
}

fn refusal_text(refusal: Refused, limits: Limits) -> Text {
  smallest = refusal.smallest.file.size
  "the smallest size reached within the error limit of {limits.max_error} is "
    + "{smallest.with_commas()} bytes, and the cap is {limits.cap.with_commas()}"
}

// Returns the file's name without its folder or a last ".png".
fn stem_of(path: Str) -> Str {
  name = path.cut_last('/').1 else path
  (stem, extension) = name.cut_last('.')
  if extension is some(letters) and letters.equals_no_case_ascii("png") { stem } else { name }
}

data Output { name: Text, contents: List<u8> }

fn Output.path_in(self, folder: Path) -> Path { "{folder}/{@name}" }

// Escapes whatever can't be printed.
fn Output.shown_in(self, folder: Str) -> LogLine {
  system.unquoted_line("{folder.trim_suffix("/")}/{@name}")
}

// The sticker itself is last, so that a new one is never found beside old previews.
fn outputs_for(stem: Str, fitted: Sticker, backgrounds: Backgrounds) -> [Output; 3] {
  (light, dark) = parallel.both_complete(
    () => fitted.preview(backgrounds.light),
    () => fitted.preview(backgrounds.dark),
  )

  [
    Output { name: "{stem}.on-light.png", contents: light },
    Output { name: "{stem}.on-dark.png", contents: dark },
    Output { name: "{stem}.png", contents: fitted.file },
  ]
}

fn as_folder(path: Path) -> Path { "{path}/" }

fn save_all(outputs: [Output], folder: Path, source: Path) {
  claim before io.save(path, _, _) { io.is_same_file(path, source) returned false }
  claim before io.save(path, contents, _) {
    any at, output in outputs {
      path == output.path_in(folder)
        and contents == output.contents
        and every earlier in outputs[..at] { io.save(earlier.path_in(folder)) returned _ }
    }
  }

  claim if succeeds {
    every output in outputs { io.save(output.path_in(folder)) returned _ }
  }

  io.make_folders(folder)

  // Runs take turns, so that one's sticker doesn't end up beside another's previews.
  _lock = io.lock(as_folder(folder))
  for done, output in outputs {
    invariant every checked in outputs[..done] {
      io.is_same_file(checked.path_in(folder), source) returned false
    }

    if io.is_same_file(output.path_in(folder), source) {
      fail Failure.bad_input("{output.name} would replace the original, so choose another folder")
    }
  }

  for done, output in outputs {
    invariant every saved in outputs[..done] { io.save(saved.path_in(folder)) returned _ }

    io.save(output.path_in(folder), output.contents)
  }
}

fn print_summary(outputs: [Output; 3], folder: Str, fitted: Sticker, limits: Limits) {
  [light, dark, main] = outputs
  size = "{fitted.file.size.with_commas()} bytes (cap {limits.cap.with_commas()})"
  error = "error {fitted.errors.average} (limit {limits.max_error})"
  summary = "{main.shown_in(folder)}: {size}, {error}, worst pixel {fitted.errors.worst}\n"
    + "previews: {light.shown_in(folder)} {dark.shown_in(folder)}\n"

  io.write_stdout(summary) catch e {
    fail Failure.write_failed("the files were saved, but the summary was lost: {e.unquoted()}")
  }
}

// Prints the message on standard error, with any control characters escaped.
fn tell(message: Str) {
  io.print_error("fit-sticker: {system.unquoted_line(message)}")
}

fn report(exit_code: u8, message: Str) -> u8 {
  tell(message)
  exit_code
}

fn main() -> u8 {
  options = cli.read<Options>("fit-sticker") catch e { return cli.report(e) }
  run(options) catch failure {
    return match failure {
      :refused(message) => report(1, message)
      :bad_input(message) => report(2, message)
      :write_failed(message) => report(3, message)
    }
  }

  0
}
