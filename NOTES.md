# Notes

## Open questions
- **What does the error limit measure?** SPEC.md doesn't say. Here it limits an average over the
  pixels that aren't fully clear, and not the worst single pixel. README.md has the formula.
  So a nearly clear margin excuses damage. In a margin of alpha 1, a drawing with an error of 10.27
  passed a limit of 4. Should faint pixels count for less, or the worst pixel have a limit too?
- **Which format does the chat service take?** Still PNG is assumed, both in and out. The result
  has a palette, unless full color fits and does better. An animated PNG is turned away with exit code 2.
- **Should an original that's already under the cap be handed back as it is?** It isn't, since its size
  depends on the colors under its clear pixels, which would break rule 3. So with no error allowed, a
  well-compressed original can be refused at a cap that's a little above its own size.
- **Should a refusal try every price?** It tries a few, so another cap or limit can come upon a smaller
  file. One 32 × 32 picture is refused at a cap of 261, though a cap of 265 gives it 258 bytes. Another
  fits in 390 with a limit of 4, and is refused with a limit of 8. The widest gap seen is 20 bytes in
  16,000. Closing it would take up to 256 drafts for each palette, in place of about 9.
- **Should the three files be replaced all or nothing?** They aren't, since that needs a journal in
  FOLDER. After exit code 3 or a kill, new previews may be left beside an earlier run's sticker.
- **Should a file in FOLDER that no run wrote be kept?** It's replaced if it has an output's name. So
  fitting art/a.PNG into art replaces another drawing at art/a.png.
- **Should a gamma chunk get a warning, as a profile does?** It's dropped with none. With a gamma of
  1.0, a gray that libpng shows as 167 comes out as 100.
- **Should there be a limit on a picture's size?** A file of 8 kB can hold 8192 × 8192 pixels, and
  then takes 800 MB. That matters if the command is ever run on strangers' uploads.

## Rules that must always hold
1. A sticker that I'm given is never larger than my cap.
2. My fully clear pixels stay fully clear, and my fully solid pixels stay solid.
3. Colors hidden under my clear pixels never change a byte of what I'm given.
4. A sticker that I'm given is within my error limit, on the light background and on the dark one.
5. If my sticker is refused, nothing is written, and I'm told a size that the command can really reach.
6. The previews show the sticker that I was given.
7. My original is never overwritten, and a damaged file gets a message and not a crash.

## Other rules
- A sticker of exactly the cap's size counts as under it.
- The files keep the sticker's name byte for byte, even if it isn't UTF-8. Messages escape what can't be printed.
- A link that has an output's name in FOLDER isn't followed, and the run ends with exit code 3.
- A translucent pixel may become fully clear or fully solid.
- Every still PNG is read. Sixteen-bit channels are rounded to eight before anything else is done.
- A file that gives its transparency twice, or after its pixels, counts as damaged.
- Colors are taken as sRGB. Color profiles, gamma and all other metadata are dropped, and a profile gets a warning.
- FOLDER is made if it's missing, and files in it that have the outputs' names are replaced. A refusal leaves them as they were.
- The previews are written before the sticker, each file whole or not at all.
- If the summary can't be printed, even to a closed pipe, the files stay saved and the exit code is 3.
- Runs that share a FOLDER take turns to save, so the last one's sticker and previews are left together.
- The same picture and options give the same bytes, on any number of cores.
- There's no limit on a picture's size. Time and memory grow with its pixels: 4096 × 4096 takes about 8 s and 300 MB.
