# Notes

## Open questions
- **What does the error limit measure?** SPEC.md doesn't say. Here it limits an average over the
  pixels that aren't fully clear, and not the worst single pixel. README.md has the formula.
- **Which format does the chat service take?** Still PNG is assumed, both in and out.

## Rules that must always hold
1. A sticker that I'm given is never larger than my cap.
2. My fully clear pixels stay fully clear, and my fully solid pixels stay solid.
3. Colors hidden under my clear pixels never change a byte of what I'm given.
4. A sticker that I'm given is within my error limit, on the light background and on the dark one.
5. If my sticker is refused, nothing is written, and I'm told a size that the command can really reach.
6. The previews show the sticker that I was given.
7. My original is never overwritten, and a damaged file gets a message and not a crash.
