// These tests run the real main on a simulated machine.
import crc
import server/scenarios {
  CommandResult, check_concurrent, read_file_bytes, run_command, set_disk_fault, write_file,
}
import ./picture { Picture, rgba }
import ./png/encode
import ./samples { badge, flatten, painted }

const badge_file = encode.encode_full_color(badge(16))

// Runs a test's commands on a machine that has art/안녕.png, and a tiny dot.png.
fn with_tool(scene: fn()) {
  scenarios.run(main, autostart: false, files: [("art/notes.txt", "hello")], () => {
    write_file("art/안녕.png", badge_file)
    write_file("dot.png", encode.encode_full_color(painted(2, 1, [:hidden(9), :solid(200, 0, 0)])))
    scene()
  })
}

fn file_at(path: Str) -> List<u8> { read_file_bytes(path) else panic("{path} is missing") }
fn picture_at(path: Str) -> Picture { decode(file_at(path)) }

fn failure(exit_code: Int, message: Str) -> CommandResult {
  CommandResult { exit_code, stderr: "fit-sticker: {message}\n" }
}

test "it writes a sticker under the cap, and a preview on each background" with scenarios {
  with_tool(() => {
    expect run_command("art/안녕.png out --cap 0.4K --max-error 20").exit_code == 0
    expect file_at("out/안녕.png").size <= 400 < badge_file.size
    fitted = picture_at("out/안녕.png")
    expect picture_at("out/안녕.on-light.png") == flatten(fitted, usual_backgrounds.light)
    expect picture_at("out/안녕.on-dark.png") == flatten(fitted, usual_backgrounds.dark)
  })
}

test "it says what it wrote, and uses the backgrounds that it's given" with scenarios {
  with_tool(() => {
    outcome = run_command("dot.png out/ --cap 1KiB --light #bacee0 --dark black")
    summary = "out/dot.png: {file_at("out/dot.png").size} bytes (cap 1,024), "
      + "error 0.00 (limit 4.00), worst pixel 0.00\n"
      + "previews: out/dot.on-light.png out/dot.on-dark.png\n"

    expect outcome == CommandResult { stdout: summary }
    red = rgba(200, 0, 0, 255)
    expect picture_at("out/dot.on-light.png").pixels == [rgba(0xba, 0xce, 0xe0, 255), red]
    expect picture_at("out/dot.on-dark.png").pixels == [rgba(0, 0, 0, 255), red]
  })
}

test "the files keep the sticker's name, though the summary has to escape it" with scenarios {
  // The first is 안녕 in CP949, as a Korean zip file has it, and the second has a direction mark.
  (stem, printed) = each(
    (system.decode_file_name([0xbe, 0xc8, 0xb3, 0xe7]), `\x{be}ȳ\x{e7}`),
    ("a\u{200e}b", `a\xe2\x80\x8eb`),
    ("a\u{1b}b", `a\x1bb`),
  )

  with_tool(() => {
    write_file("{stem}.png", file_at("dot.png"))
    summary = "out/{printed}.png: 71 bytes (cap 71), error 0.00 (limit 4.00), worst pixel 0.00\n"
      + "previews: out/{printed}.on-light.png out/{printed}.on-dark.png\n"

    expect run_command("'{stem}.png' out --cap 71") == CommandResult { stdout: summary }
    for ending in [".png", ".on-light.png", ".on-dark.png"] {
      expect read_file_bytes("out/{stem}{ending}") is not none
    }
  })
}

test "a refusal names the smallest size, and writes nothing" with scenarios {
  with_tool(() => {
    reason =
      "the smallest size reached within the error limit of 1.50 is 71 bytes, and the cap is 70"
    expect run_command("dot.png out --cap 70 --max-error 1.5")
      == failure(1, "dot.png is refused: {reason}")
    expect read_file_bytes(each("out/dot.png", "out/dot.on-light.png", "out/dot.on-dark.png"))
      is none
    expect run_command("dot.png out --cap 71 --max-error 1.5").exit_code == 0
  })
}

test "a refusal leaves an earlier run's files as they were" with scenarios {
  with_tool(() => {
    names = ["out/dot.png", "out/dot.on-light.png", "out/dot.on-dark.png"]
    expect run_command("dot.png out --cap 9K").exit_code == 0
    before = names.map(name => file_at(name))
    expect run_command("dot.png out --cap 9 --light red --dark blue").exit_code == 1
    expect names.map(name => file_at(name)) == before
  })
}

test "the original is never replaced" with scenarios {
  with_tool(() => {
    expect run_command("art/안녕.png {each("art", "./art/", "art/../art")} --cap 9K")
      == failure(2, "안녕.png would replace the original, so choose another folder")

    expect run_command("art/안녕.png art/new/.. --cap 9K")
      == failure(3, "art/new/..: no such file or folder")

    expect file_at("art/안녕.png") == badge_file
    expect read_file_bytes("art/안녕.on-light.png") is none
  })
}

test "bad input and bad options exit with 2" with scenarios {
  with_tool(() => {
    expect run_command("x.png out --cap 9K") == failure(2, "x.png: no such file or folder")
    expect run_command("art/notes.txt out --cap 9K")
      == failure(2, "art/notes.txt: it isn't a PNG file")
    expect run_command("dot.png out --cap big")
      == failure(2, "--cap must be a size, such as 5000 or 20K (see --help)")

    expect run_command("dot.png out --cap 9K --max-error -1")
      == failure(2, "--max-error: can't be negative (see --help)")

    expect run_command("dot.png out --cap 9K --dark #0008")
      == failure(2, "--dark: has to be a solid color (see --help)")
  })
}

test "it warns that a color profile is dropped" with scenarios {
  with_tool(() => {
    plain = file_at("dot.png")
    profile = concat([[0, 0, 0, 0], "iCCP", crc.crc32(0, "iCCP").be_bytes()])
    write_file("p3.png", concat([plain[..33], profile, plain[33..]]))
    expect run_command("p3.png out --cap 9K").stderr
      == "fit-sticker: p3.png: its color profile is dropped, and its colors are taken as sRGB\n"

    expect not chunks.has_color_profile(file_at("out/p3.png"))
  })
}

test "a full disk exits with 3" with scenarios {
  with_tool(() => {
    set_disk_fault(:full)
    expect run_command("dot.png out --cap 9K").exit_code == 3
    expect read_file_bytes("out/dot.png") is none
  })
}

test "two stickers can be fitted into one new folder at once" with scenarios {
  with_tool(() => check_concurrent("dot.png out --cap 9K", "art/안녕.png out --cap 9K"))
}

test "two runs that write the same names leave one run's sticker and previews" with scenarios {
  with_tool(() => {
    write_file("art/dot.png", encode.encode_full_color(painted(1, 1, [:solid(0, 0, 200)])))
    check_concurrent("dot.png out --cap 9K", "art/dot.png out --cap 9K")
  })
}

expect stem_of("a.b/c.PNG") == "c" and stem_of("a.b/c") == "c" and stem_of("c.v2") == "c.v2"
