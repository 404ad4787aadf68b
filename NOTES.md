# Notes

## Open questions
None.

## Rules that must always hold
1. Every reference in a finished bundle points to the right page of the right document.
2. No two pages have the same number, and the numbers rise from front to back.
3. A bundle that lacks an essential document is never called ready, and can't be sent.
4. A page that has been sent keeps its number and its words. Whatever is added later gets a suffixed number. Renaming a folder that `send` has fixed never changes that, even without last-sent.json.
5. No document drops out silently: each is in the bundle, or is marked as a gap.
6. A converter that is slow, broken or silent can't hold the answer past the deadline.
7. A crash, or two people working at once, never leaves half a bundle or loses a sent one.
8. A mistake in case.json's argument never costs a finished conversion, and reused pages are always exactly the document's text of today.
9. With an attempt limit, a hung document holds a converter no longer than that.
10. The newest argument never points to a replaced or withdrawn page without marking it so.
11. The newest index marks exactly the documents that are replaced or withdrawn, and never calls one replaced while its replacement is missing.
12. A ready bundle has the newest version of every essential document, not withdrawn.
13. Every page that a filing list says to file shows the case number that heads that list.
14. A case number never moves a line to another page, or changes a page's number.
15. A document's line that fits is filed with every word where it stood.
16. What a build saves, and when, never depends on whether its output is being read.
17. A run never changes another appeal's folder.

## Other rules
- "Sent" means that `send` was run. The program reaches no tribunal: a person runs `send`, and then files what it names.
- Citing a missing exhibit doesn't stop the filing, unless the exhibit is essential. It gets a one-page gap sheet, and the citation says that it's missing and points to that sheet.
- No sent page changes, not even the index or the argument. A later edition adds a new index, and a new argument if that has changed, on suffixed pages behind the old ones.
- A fixed edition's files are never repaired. `send` reports a changed bundle.txt, which then has to come from a backup, and doesn't notice a changed filing-list.txt.
- Correcting the appeal's title makes no edition. The new title appears on the next index or argument that's issued for another reason.
- Adding, correcting or removing `case_number` makes no edition and costs no conversion. The next report, and every page that hasn't been sent, has what case.json says today.
- A `case_number` of `null` is the same as none. An empty one is a mistake in case.json, and so is a JSON number.
- One account uses a case folder. Only the one that owns draft/ can build over it, and anyone else is told so after converting.
- The converters are stopped a tenth of the time before the deadline, or 10 s before it if that's later. A build ends sooner if they've all finished. One that still runs late says so, and keeps its verdict. No more is kept back for sending and filing, so give an earlier deadline than the real one.
- A deadline that has already passed is refused. For a late addition, give its own deadline.
- A document whose converter crashes gets three attempts in all. A rejection isn't tried again. Without `--attempt-limit`, a converter that hangs keeps its place until the cutoff.
- An attempt that's still running at the attempt limit is stopped, isn't tried again in that build, and frees its converter. Each attempt gets the whole limit: waiting for a converter, or between attempts, doesn't count. The reason is "its conversion was stopped at the attempt limit", unless the cutoff came first.
- An attempt limit that isn't a length of time above zero exits with 2, names the option, and leaves the draft alone.
- Every build that reaches a verdict keeps the conversions that finished, and those kept before. Later builds reuse them, whatever the `stand_in` now says, as long as the document stays in case.json with the same text and page length. An interrupted build may lose its own conversions, but no earlier ones.
- Conversions are kept in draft/, so deleting that loses them. Kept pages that are damaged or altered are converted again, all of them if their file can't be read, and never stop a build.
- A build that isn't ready, or has nothing new, replaces the draft with nothing-to-file.txt and kept-pages.json, and `send` then refuses. One that stops on a mistake in case.json leaves the draft alone.
- A build overwrites draft/'s bundle.txt, filing-list.txt, edition.json, failures.json, edition-status.txt, kept-pages.json and nothing-to-file.txt. Just before that, it moves anything else in draft/ to a new set-aside-N/, and says so.
- A link isn't an ordinary file, but case.json or a sent folder may be a link to elsewhere in the case folder. An absolute one has to begin with that folder's real path, with no links in it.
- A run needs case.json, last-sent.json and the last sent edition.json to be ordinary files. `send` needs the same of the draft's files, but for kept-pages.json and nothing-to-file.txt, and of the fixed bundle.txt if it's run again. Another folder's edition-status.txt is only needed if that folder has a later edition than the last known to be sent.
- A citation past a document's last page makes the bundle not ready. One of an unknown id is a mistake in case.json, and so is a brace in the argument that isn't part of a citation, or a control character other than a line break (LF or CR LF).
- Titles, the argument and any line of a document that doesn't fit are wrapped at 72 columns, and their runs of spaces become one. A no-break space prints as an ordinary one, and a wide character takes two columns. Blank lines at the end of a paragraph or an item are dropped. A word or a reference is never split, so a longer word overhangs.
- A document that an earlier version sent with its spaces collapsed stays so, and doesn't count as changed. To file it with its columns, replace it. If it's only in that version's draft, `send` says to build again, and that converts it again.
- A late document goes behind its gap sheet, or else behind the one before it in case.json, passing over any that has `replaces`. A replacement, or its gap sheet, goes behind the document that it replaces. If suffixed pages are there already, it goes behind those, whatever the order in case.json. Those that one edition adds at one place are in case.json's order. Suffixes run from A to Z, and then AA, AB.
- A replacement goes behind the document that it replaces even if its gap sheet was sent somewhere else, before it gained `replaces`. The sheet's row in the index points to it.
- A document that has been sent can't be edited or taken out of case.json: the bundle isn't ready until it's put back. A new version needs a new id. One that's only a gap may be taken out, unless its withdrawal has been sent, and its sheet stays.
- If a sent gap is still open and its document's name in case.json now differs, a new index's row gives both: `GAP: GP letter (letter). Now called Letter from Dr Okafor (letter, 2026-11-03).` The sheet keeps the old name, and citations still point to it. Each build warns of it under "Gap sheets to check" until the document is sent, in case the id now means another document. The bundle is still ready, and retitling alone makes no edition.
- A later edition is made only for a new document, a new gap, a replacement, a withdrawal or a reworded argument. Its argument is issued again if it was reworded, cites a gap that has been filled, or has a citation whose mark changes.
- A document can be replaced once its own pages have been sent, and withdrawn once they or its gap sheet have. Otherwise the bundle isn't ready. Those reasons come last, in the order of the documents that ask for the change.
- A sent document may stop being essential and be withdrawn, even in one edit. Rule 12 goes by what case.json says today.
- A document counts as replaced only once its replacement's pages are in the bundle. Replacing or withdrawing the replacement doesn't revive it. A sent document may gain `replaces`, and doesn't move.
- A withdrawn gap is never converted or filled, even from kept pages, and isn't counted, listed or warned of as a gap. Any pages that were kept for it stay in the draft's kept-pages.json, in case the withdrawal is taken back before it's sent.
- A replacement or withdrawal that has taken effect in a sent edition is final. Undoing or altering it, or taking its document out, counts as changing or removing a sent document. The `replaces` of a gap, even a withdrawn one, hasn't taken effect, and may still change.
- A new index's row has at most one note, the first that applies of "Withdrawn", "Replaced by" (the newest version in the bundle, even a withdrawn one), "In place of" (the one directly replaced) and "Now called". A gap sheet's row says "Withdrawn" only if the gap was never filled, and a filled one's always points to its own document.
- A citation never moves to a new version. `{old ID}` gives the document's own pages, or a withdrawn gap's sheet, with "[replaced]" or "[withdrawn]" on the same line. While the document stands, it prints as an ordinary citation.
- The filing list's "No longer relied on" has just what this edition replaces or withdraws, in page order. Its "replaced by" gives the same pages as the index.
- These are mistakes in case.json: an ordinary citation of a document that's withdrawn or named in any `replaces`; a `replaces` that names an unknown id or goes in a circle; two replacements of one document; a document that's both withdrawn and named in a `replaces`; and an essential document that's withdrawn, or whose replacement isn't essential.
- `send` works the draft out again, and refuses it if case.json, edition.json, bundle.txt or filing-list.txt has changed since the build. It takes each gap's reason from the draft's failures.json. Sending twice does no harm, and the second time it stops if the fixed bundle.txt has been changed or removed.
- A run that finds another at work in the same folder stops at once, and doesn't wait. One that's only waiting to print is no longer at work, and that wait doesn't count as running late.
- If the last sent edition's record is missing, can't be read or differs from last-sent.json, nothing is built or sent. If its folder is lost for good, copy last-sent.json to sent-N/edition.json.
- If last-sent.json is missing, the next run copies it from the last sent-N folder, unless another folder holds a later edition that was fixed. Then `build` and `send` exit with 2, naming the folder and the name that it needs. They do the same if that edition is later than last-sent.json's.
- A folder is known to be fixed by its edition-status.txt, if this account can read that. One that an earlier version fixed has none, and is only noticed if its name begins with "sent-", such as "sent-2 posted".
- Any name that's "sent-" and a number counts as an edition, so a copy of a sent folder that's named sent-20270301 stops the run until it's renamed.
- A copy of an unsent draft stops no run, with three exceptions. A copy of edition N's draft that's named exactly sent-N counts as that edition, since it may be standing in for a lost folder. A copy of an earlier version's draft can't be told from a folder that that version fixed, so it's treated as one. And any copy stops a `send` that needs its name.
- An edition is fixed once last-sent.json has it. If `send` is stopped after that, the next run of either command marks and renames the draft, and says so.
