# Reviews

## 2027-01-08, at f7d1ff6

Two bugs were found. Neither gives a wrong page reference or changes a sent page.

### Bug 1: a build can overwrite another appeal's draft

    mkdir tmp/alder tmp/birch
    cp example/case.json tmp/alder/
    sed 's/Alder/Birch/g; s/"hangs"/"converts"/' example/case.json > tmp/birch/case.json
    tmp/main build tmp/birch --deadline 3s
    ln -s alder tmp/current
    tmp/main build tmp/current --deadline 3s & sleep 1; ln -sfn birch tmp/current; wait $!
    head -3 tmp/birch/draft/bundle.txt

**Right:** Alder's draft goes in the folder that the build read and locked, or the build stops and says
why. Birch's draft is untouched. A build can run until filing time, and a caseworker may turn to
another client meanwhile.

**Seen:** it says READY and exits with 0, with no warning. tmp/alder has no draft. tmp/birch/draft has
Ms Alder's bundle, and Birch's own draft and finished conversions are gone. The same happens with no
link, if the folder is renamed during the build and another takes its name. `send` does refuse the
misplaced draft, saying that case.json has changed.

### Bug 2: paused output turns good documents into gaps, and holds the draft past the deadline

Build a fresh copy of example/ with `--deadline 3s` in a terminal whose output is paused (Ctrl-S) from
the start, and resume it (Ctrl-Q) after 6 s.

**Right:** a draft within 3 s that's READY with the GP's letter as its one gap, as without the pause.
The other four documents need under a second. SPEC.md promises the answer at the deadline, and what's
filed shouldn't depend on whether anyone is reading the progress lines.

**Seen:** there's no draft until the output resumes. Then it's NOT READY: "claim-form is essential, but
its conversion hadn't finished when time ran out". With `--converters 2` it's READY with 3 gaps in
place of 1. It says that it finished late, but blames the converters for the missing documents.

An open pipe that isn't being read, as with a pager, does the same. Take 2,000 one-page exhibits with no
`stand_in`, with the ids `medical-record-from-the-surgery-0` and up, and run
`tmp/main build FOLDER --deadline 3s 2>&1 | (sleep 6; cat)`. That gives READY with 520 gaps, and `send`
fixes it. Without the `sleep` there are none.

### For the owner to decide

Each of these was seen, and may be as intended.

- **`send` says "File a copy of sent-2", but that folder holds more than the bundle.** Its edition.json
  has the whole text of a withdrawn gap, which the tribunal never had. A caseworker's notes that were
  saved in draft/ after the build are in it too.
- **Collapsing spaces can destroy a form's answers.** Under the columns `Yes   No`, an X in either one
  prints straight after the question, as `Walk 200m? X`, with no warning.
- **A corrected case number leaves sent pages with the wrong one** (NOTES.md's open question). The report
  has the new number and says "Edition 1 still stands". A later bundle.txt has both, with no warning.
- **NOT READY can come too late to act on.** If a sent document has been edited, which is known from the
  start, and any exhibit hangs, the build says so only at the cutoff: after 9 s of 10. Interrupting a
  build loses the conversions that it had finished.
- **A short deadline can be missed.** With 20,000 full pages, one hung exhibit and `--deadline 5s`, the
  answer came 0.75 s late, and said so. Replacing 10,000 sent documents at once took 44 s, and at most
  10 s are kept back.
- **Archiving sent-1 and last-sent.json together,** even into a subfolder of the case, starts again at
  edition 1 and renumbers the sent pages, with no warning.
- **Another appeal's sent folder,** kept in a new case as earlier-appeal/, stops the build with the wrong
  advice that it "has to be named sent-1 again".
- **A sent filing-list.txt that's cut short is never noticed,** and a sent bundle.txt isn't by a build.
- **An essential document whose text is `[""]`** counts as present, and is filed as a blank page.

### What else was tried, and held

- 250 random histories of 16 edits on the built program, with 1,370 sends. They add, reorder, remove,
  replace and withdraw documents, and change the case number and the page length. A separate reader of
  bundle.txt checked 3,557 citations, the newest index, the marks, the filing list, the case number on
  each page to be filed, and that sent pages never change.
- The edges of case numbers, citations, dates, page lengths, deadlines and options. JSON that's cut short,
  doubled or has a repeated name. Wide, invisible and control characters, and text like a page's heading.
- 120 editions with two builds or sends started together and killed at random. Signals, an edit of
  case.json during a build, records cut short, links, odd file names, and one case inside another.
- 30,000 documents, one document of 63 MB, and 2,000 gaps that are filled and then replaced.
