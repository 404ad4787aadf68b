# Notes

## Open questions
None.

## Rules that must always hold
1. Every reference in a finished bundle points to the right page of the right document.
2. No two pages have the same number, and the numbers rise from front to back.
3. A bundle that lacks the newest version of an essential document, or withdraws it, is never called ready and can't be sent.
4. No document drops out silently: each is in the bundle, or is shown as a gap.
5. A page that has been sent keeps its number and its words, and whatever is added later gets a suffixed number. Renaming a folder that `send` has fixed never changes that, even without last-sent.json.
6. The newest index marks exactly the documents that are replaced or withdrawn, and the newest argument never points to one without its mark. None is called replaced while its replacement is missing.
7. Every page that a filing list says to file shows the case number that heads that list. That number never moves a line to another page, or changes a page's number.
8. A document's line that fits is filed with every word where it stood.
9. A converter that is slow, broken or silent can't hold the answer past the deadline, and no attempt runs past the attempt limit.
10. A mistake in the argument never costs a finished conversion, and reused pages are always exactly the document's text of today.
11. What a build saves, and when, never depends on whether its output is being read.
12. A crash, or two people working at once, never leaves half a bundle or loses a sent one, and a run never changes another appeal's folder.

## Other rules

### Converting
- The converters are stopped a tenth of the time before the deadline, or 10 s before it if that's later. A build ends sooner if they've all finished. One that runs late says so, and keeps its verdict. Waiting to print doesn't count.
- A converter that crashes gets three attempts in all. A rejection, or an attempt that's stopped at the limit, isn't tried again in that build. Each attempt gets the whole limit, however long it waited to start. If the cutoff comes before the limit, that's the reason given.
- A conversion is reused, whatever the `stand_in` now says, while its document stays in case.json with the same text and page length. Damaged pages are converted again, all of them if their file can't be read, and never stop a build. An interrupted build may lose its own conversions, but no earlier ones.

### Mistakes
- These exit with 2 and leave the draft alone: a deadline that has passed, an attempt limit that isn't a length of time above zero, and a mistake in case.json. The message names what's wrong.
- These are mistakes in case.json: a citation of an unknown id, a brace that isn't part of a citation, a control character other than a line break (LF or CR LF), and a `case_number` that's empty or a JSON number, though `null` means none.
- So are an ordinary citation of a document that's withdrawn or named in any `replaces`, a `replaces` that names an unknown id or goes in a circle, two replacements of one document, and a document that's both withdrawn and named in a `replaces`.
- A citation past a document's last page makes the bundle not ready.

### Pages and editions
- A missing document that isn't essential gets a one-page gap sheet, and a citation of it says that it's missing and points there.
- Titles and the argument are wrapped at 72 columns, and their runs of spaces become one. A no-break space prints as an ordinary one, and a wide character takes two columns. Blank lines at the end of a paragraph or an item are dropped. A word or a reference is never split, so a longer word overhangs.
- Only a new document, a new gap, a replacement, a withdrawal or a reworded argument makes a later edition. It adds a new index behind the old one, and a new argument if that was reworded, cites a gap that has been filled, or has a citation whose mark changes. A corrected title waits for the next index or argument.
- A replacement, or its gap sheet, goes behind the document that it replaces, even if its own gap sheet was sent elsewhere. Any other late document goes behind its gap sheet, or else behind the one before it in case.json, passing over any that has `replaces`. New pages go behind any suffixed ones that are there already, in case.json's order. Suffixes run from A to Z, and then AA, AB.
- A document that's only a gap may be taken out of case.json, unless its withdrawal has been sent, and its sheet stays. If it's renamed instead, a new index's row adds "Now called" and the new name. Each build then warns of it under "Gap sheets to check" until the document is sent, but the bundle is still ready.

### Replacing and withdrawing
- A document can be replaced once its own pages have been sent, and withdrawn once they or its gap sheet have. Otherwise the bundle isn't ready. Those reasons come last, in the order of the documents that ask for the change.
- A sent document may stop being essential and be withdrawn, even in one edit. It may also gain `replaces`, and doesn't move.
- Undoing a sent replacement or withdrawal counts as changing a sent document, and replacing or withdrawing a replacement doesn't revive the old one. The `replaces` of a gap, even a withdrawn one, hasn't taken effect and may still change.
- A withdrawn gap is never converted or filled, and isn't counted, listed or warned of as a gap. Any pages that were kept for it stay in the draft, in case the withdrawal is taken back before it's sent.
- A new index's row has at most one note, the first that applies of "Withdrawn", "Replaced by" (the newest version in the bundle, even a withdrawn one), "In place of" (the one directly replaced) and "Now called". A filled gap's row always points to its own document.
- "No longer relied on" has just what this edition replaces or withdraws, in page order, and gives the same pages as the index.
- `{old ID}` gives the document's own pages, or a withdrawn gap's sheet, with the mark on the same line. While the document stands, it prints as an ordinary citation.

### The case folder
- One account uses a case folder. Only the one that owns draft/ can build over it, and anyone else is told so after converting. A run that finds another at work stops at once. One that's only waiting to print is no longer at work.
- The program's own files in draft/ are bundle.txt, filing-list.txt, edition.json, failures.json, edition-status.txt, kept-pages.json and nothing-to-file.txt. A build that isn't ready, or has nothing new, leaves only the last two, and `send` then refuses.
- A run needs case.json, last-sent.json and the last sent edition.json to be ordinary files. `send` also needs the first five of the draft's files to be, and the fixed bundle.txt if it's run again. Another folder's edition-status.txt is only needed if that folder has a later edition than the last known to be sent.
- A link isn't an ordinary file, but case.json or a sent folder may be a link to elsewhere in the case folder. An absolute one has to begin with that folder's real path, with no links in it.
- An edition is fixed once last-sent.json has it. If `send` is stopped after that, the next run of either command finishes it, and says so. Sending twice does no harm.
- A fixed edition's files are never repaired, so a changed bundle.txt has to come from a backup. If the last sent folder is lost for good, copy last-sent.json to sent-N/edition.json.
- If last-sent.json is missing, the next run copies it from the last sent-N folder. If any folder that this account can read was fixed as a later edition than the last known, `build` and `send` exit with 2, and name it and the name that it needs.
- Any name that's "sent-" and a number counts as an edition, so a copy of a sent folder that's named sent-20270301 stops the run. A copy of edition N's unsent draft only counts if it's named exactly sent-N, though it stops a `send` that needs its name.

### What earlier versions left
- Their folders have no edition-status.txt. So a renamed one is only noticed if its name begins with "sent-", and a copy of their draft is taken for a folder that they fixed.
- A document that they sent with its spaces collapsed stays so until it's replaced, and doesn't count as changed. If it's only in their draft, `send` says to build again, and that converts it again.
