# Reviews

## 2027-01-08, at f7d1ff6

Two bugs were found. Neither gives a wrong page reference or changes a sent page.

### Bug 1: a build can overwrite another appeal's draft

    mkdir tmp/alder tmp/birch
    cp example/case.json tmp/alder/
    sed 's/Alder/Birch/g; s/"hangs"/"converts"/' example/case.json > tmp/birch/case.json
    tmp/main build tmp/birch --deadline 3s
    ln -s alder tmp/current
    tmp/main build tmp/current --deadline 3s & sleep 1; ln -sfn birch tmp/current; wait $!
    head -3 tmp/birch/draft/bundle.txt

**Right:** Alder's draft goes in the folder that the build read and locked, or the build stops and says
why. Birch's draft is untouched. A build can run until filing time, and a caseworker may turn to
another client meanwhile.

**Seen:** it says READY and exits with 0, with no warning. tmp/alder has no draft. tmp/birch/draft has
Ms Alder's bundle, and Birch's own draft and finished conversions are gone. The same happens with no
link, if the folder is renamed during the build and another takes its name. `send` does refuse the
misplaced draft, saying that case.json has changed.

### Bug 2: paused output turns good documents into gaps, and holds the draft past the deadline

Build a fresh copy of example/ with `--deadline 3s` in a terminal whose output is paused (Ctrl-S) from
the start, and resume it (Ctrl-Q) after 6 s.

**Right:** a draft within 3 s that's READY with the GP's letter as its one gap, as without the pause.
The other four documents need under a second. SPEC.md promises the answer at the deadline, and what's
filed shouldn't depend on whether anyone is reading the progress lines.

**Seen:** there's no draft until the output resumes. Then it's NOT READY: "claim-form is essential, but
its conversion hadn't finished when time ran out". With `--converters 2` it's READY with 3 gaps in
place of 1. It says that it finished late, but blames the converters for the missing documents.

An open pipe that isn't being read, as with a pager, does the same. Take 2,000 one-page exhibits with no
`stand_in`, with the ids `medical-record-from-the-surgery-0` and up, and run
`tmp/main build FOLDER --deadline 3s 2>&1 | (sleep 6; cat)`. That gives READY with 520 gaps, and `send`
fixes it. Without the `sleep` there are none.

### For the owner to decide

Each of these was seen, and may be as intended.

- **`send` says "File a copy of sent-2", but that folder holds more than the bundle.** Its edition.json
  has the whole text of a withdrawn gap, which the tribunal never had. A caseworker's notes that were
  saved in draft/ after the build are in it too.
- **Collapsing spaces can destroy a form's answers.** Under the columns `Yes   No`, an X in either one
  prints straight after the question, as `Walk 200m? X`, with no warning.
- **A corrected case number leaves sent pages with the wrong one** (NOTES.md's open question). The report
  has the new number and says "Edition 1 still stands". A later bundle.txt has both, with no warning.
- **NOT READY can come too late to act on.** If a sent document has been edited, which is known from the
  start, and any exhibit hangs, the build says so only at the cutoff: after 9 s of 10. Interrupting a
  build loses the conversions that it had finished.
- **A short deadline can be missed.** With 20,000 full pages, one hung exhibit and `--deadline 5s`, the
  answer came 0.75 s late, and said so. Replacing 10,000 sent documents at once took 44 s, and at most
  10 s are kept back.
- **Archiving sent-1 and last-sent.json together,** even into a subfolder of the case, starts again at
  edition 1 and renumbers the sent pages, with no warning.
- **Another appeal's sent folder,** kept in a new case as earlier-appeal/, stops the build with the wrong
  advice that it "has to be named sent-1 again".
- **A sent filing-list.txt that's cut short is never noticed,** and a sent bundle.txt isn't by a build.
- **An essential document whose text is `[""]`** counts as present, and is filed as a blank page.

### What else was tried, and held

- 250 random histories of 16 edits on the built program, with 1,370 sends. They add, reorder, remove,
  replace and withdraw documents, and change the case number and the page length. A separate reader of
  bundle.txt checked 3,557 citations, the newest index, the marks, the filing list, the case number on
  each page to be filed, and that sent pages never change.
- The edges of case numbers, citations, dates, page lengths, deadlines and options. JSON that's cut short,
  doubled or has a repeated name. Wide, invisible and control characters, and text like a page's heading.
- 120 editions with two builds or sends started together and killed at random. Signals, an edit of
  case.json during a build, records cut short, links, odd file names, and one case inside another.
- 30,000 documents, one document of 63 MB, and 2,000 gaps that are filled and then replaced.

## 2027-01-08, a second review, at fd0bfda

One more bug was found. It gives no wrong page reference, and changes no sent page. The code is the same
as in the review above, so bugs 1 and 2 are still open.

### Bug 3: a build that's run from inside draft/ uses up its time, gives no verdict, and loses its conversions

    bundle=$PWD/tmp/main alder=$PWD/tmp/inside
    cp -r example $alder
    $bundle build $alder --deadline 3s
    cd $alder/draft                                        # To read the bundle.
    sed -i 's/"ending": "hangs"/"seconds": 2/' ../case.json
    $bundle build $alder --deadline 3s

**Right:** READY with 14 pages and no gaps, as from any other folder. If it can't build from there, it
says so at once, while there's time to try again. SPEC.md promises a filing list or an explanation at
the deadline, and NOTES.md says that a build keeps the conversions that finished.

**Seen:** it converts the GP's letter, and only then exits with 2: `"draft": access is denied`, after a
line that says that draft/ "contains the working folder". There's no verdict, and the letter's pages are
lost. Another build from the case folder, with the 1 s that's left, makes the letter a gap.

If an exhibit hangs, as in the unedited example, the error comes only at the cutoff: after 9 s of 10.
`build ..` does the same, and so does the release build. The old draft is unharmed, and `send` works there.

### For the owner to decide

Each of these was seen, and may be as intended.

- **Changing the page length can move a citation to other words, with no warning.** Take a document whose
  text has an item of 14 lines, and then a second item. At 48 lines a page, `{id:2}` is the second item.
  At 12 it's the last two lines of the first, unless the document has been sent.
- **Copying draft/ to sent-1 by hand counts as sending it** (as NOTES.md says), and nothing says so. After
  another document is added, the filing list has just "3 pages to insert", though nothing was ever filed.
  Deleting the copy then stops each build with "edition 1 has been sent".
- **A document whose sent replacement was withdrawn can never get another version.** The new one is
  refused whichever of the two it `replaces`, so the index goes on pointing to the withdrawn one.
- **last-sent.json can expose a private case.** With case.json at mode 600, draft/ at 700 and the usual
  umask, `send` writes it at 644. It has every document's text.
- **A caseworker's work in draft/ can be lost with no warning.** After an edit of bundle.txt, `send` says
  to build again, which overwrites the edit. A new file that's saved while the build writes is lost too,
  as README.md says: 25 of 202 that were saved through one build of 20,000 pages.
- **Text with no ordinary spaces isn't wrapped.** A Chinese paragraph of 240 characters is one line of 480
  columns. Sixty words joined by no-break spaces, as pasted text can be, are one line of 299. Both are READY.
- **An optional exhibit can stop the filing by converting.** `{id:3}` of a two-page exhibit is READY while
  that's a gap, and NOT READY once it converts.
- **A link from the case folder to anywhere outside it** makes each run print advice about package.stet,
  which a caseworker can't follow. If case.json or the last sent folder is such a link, nothing is built.

### What else was tried, and held

- Upgrades: 600 histories of six editions, built and sent by four earlier versions and then this one.
  In the 200 that checked it, no sent page changed. The bundles were this version's, but for blank lines
  at the end of an item, which the oldest kept. Some of the oldest's drafts had to be built again.
- Over 40 odd names, each for a renamed sent folder with no last-sent.json, and for a file in draft/.
- 4,000 delays, and huge delays and crash counts, through `build` and `send`.
- Attempt limits just above, at and below the converters' time, with 20,000 pages. An essential document
  that crashes among them. A build that's stopped and resumed after its attempt limit.
- A write that fails partway through `build` or `send`, full or closed output, an edited failures.json,
  a draft/ that's a link or a file, and an appeal with no documents.

**Not tried:** a laptop that sleeps during a build. The clock is read once, and `stet doc clock.sleep_until`
says that a wait doesn't count such time, so a deadline might be missed with no warning.
