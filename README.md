# Appeal Evidence Bundle

`bundle` is a command for a legal aid clinic that has to file one numbered bundle for a benefits appeal.
It converts the letters, statements and forms in parallel, numbers their pages, and writes an index and
an argument whose page references are right. By the deadline it gives a list of the pages to file, with
any gaps shown, or says why the bundle isn't ready. The converters are stand-ins, and the program
reaches no tribunal, so a person does the filing.

## Try it

An appeal is a folder with a case.json in it. From the top of this project, build the program, copy
the example appeal, and make its bundle:

    stet build -o tmp/bundle
    cp -r example tmp/alder
    tmp/bundle build tmp/alder --deadline 3s

The converter hangs on the GP's letter, so that becomes a gap. After a line on standard error for each
conversion, the build prints this filing list:

    Ms R. Alder v Secretary of State (a made-up appeal)
    READY: 13 pages, 1 gap. The numbers settled in 3 rounds.

    Filing list for edition 1
    1      Index
    2-3    Argument
    4-5    Decision refusing the benefit (letter, 2026-09-14)
    6-8    Claim form (form, 2026-06-02)
    9-10   Report of the telephone assessment (form, 2026-08-20)
    11     GAP: Letter from Dr Okafor (letter, 2026-11-03)
    12-13  Statement of Ms Alder's daughter (statement)

    Gaps
    11  gp-letter: its conversion hadn't finished when time ran out. It's
        cited in paragraph 3.

The pages are in tmp/alder/draft/bundle.txt. Now fix their numbers for good, mend the letter's
converter, and build again:

    tmp/bundle send tmp/alder
    sed 's/"hangs"/"converts"/' example/case.json > tmp/alder/case.json
    tmp/bundle build tmp/alder --deadline 3s

The late letter gets suffixed numbers, as do the new index and argument, and no sent page changes:

    Ms R. Alder v Secretary of State (a made-up appeal)
    READY: 6 pages to insert, 0 gaps. The numbers settled in 3 rounds.

    Filing list for edition 2
    1A-1B    Index, edition 2
    3A-3B    Argument, edition 2
    11A-11B  Letter from Dr Okafor (letter, 2026-11-03)

## The case file

The clinic writes case.json, and [example/case.json](example/case.json) is a whole one.

| Field | Meaning |
|-|-|
| `title` | This is the appeal's name. |
| `case_number` | This is the tribunal's number for the appeal, and may be left out. It has 1 to 30 ASCII letters, digits, `/`, `-` or `.`. |
| `lines_per_page` | This is the length of a page, and is 48 if it's left out. |
| `argument` | This lists the paragraphs. `{id}` cites a document, and `{id:2}` or `{id:2-4}` cites some of that document's own pages. |
| `documents` | These are in the bundle's order. Each has an `id`, a `title`, a `kind` (`letter`, `statement` or `form`), `essential`, `text` and perhaps a `date`. |
| a document's `essential` | If this is `true`, the bundle isn't ready without the document. If it's `false`, a missing document is a gap. |
| a document's `text` | This is a list. Each item begins a page, and runs on for as many as it needs. |
| a document's `stand_in` | This may say how its converter behaves: the `seconds` that an attempt takes, how many attempts it `crashes`, and its `ending` (`converts`, `rejects` or `hangs`). |
| a document's `replaces` | This may give the id of a sent document that this is the new version of. |
| a document's `withdrawn` | If this is `true`, it withdraws a sent document, or closes a sent gap for good. |

A line of a document's `text` keeps its spaces, leading ones too, **if it fits in 72 columns** once the
spaces at its end are dropped. So a form's answers stay under their headings. A longer line is wrapped,
and each run of spaces in it becomes one, so it loses its columns.

## Building a draft

`bundle build FOLDER --deadline WHEN` reads FOLDER/case.json and writes FOLDER/draft/. There, bundle.txt
has the pages, with form feeds between them, and filing-list.txt says which to file.

- WHEN is a length of time such as `90s`, or a time such as `2027-03-01T16:00:00Z`. Give an earlier one
  than the tribunal's, to leave time for filing. A late addition needs a deadline of its own.
- `--converters N` limits how many documents convert at once, and essential ones go first.
- `--attempt-limit TIME`, such as `30s`, stops any attempt that's still running after that long, and its
  document is then missing. Without it, a converter that hangs keeps its place until time runs out.

Each build replaces draft/, so run it from outside that folder, or it exits with 2 at once. It moves any
files of your own from there to set-aside-1/, set-aside-2/ and so on, and says so. It keeps the finished
conversions in draft/, even if the bundle isn't ready, so the next build only converts what's new,
edited or still missing.

A run prints nothing until its work is done, so a paused terminal or a pager can't hold it up. The exit
code is 0 for ready, sent or nothing new, 1 for not ready or not sent, and 2 for any other trouble, such
as a mistake in case.json.

## Sending it

`bundle send FOLDER` fixes the draft as the next edition, and renames it to sent-1/, sent-2/ and so on.
It refuses if case.json or the draft has been edited since the build. Run it first. Then, from that
folder's bundle.txt, file the pages that its filing-list.txt names. **The rest of the folder is private,**
since it can hold your own notes, and the whole text of documents that the tribunal never had.

**Leave the sent folders where they are,** and last-sent.json too, which is a copy of the last one's record.
If that folder is renamed or moved, or its record is edited, nothing is built or sent until it's put back.

To add a document later, list it in case.json, and build and send again. A document that has been sent
can't be edited or taken out of case.json, and the bundle isn't ready until it's put back.

## Replacing or withdrawing a sent document

Leave the old document in case.json, since its pages stay in the bundle. Add the new version under a
new id with `"replaces": "statement"`, or give the old one `"withdrawn": true`. Either makes an edition,
and **is final once that's sent.** The filing list has it under "No longer relied on", and the index reads:

    5-7    Statement (statement). Replaced by pages 7A-7B.
    7A-7B  Corrected statement (statement). In place of pages 5-7.
    8-9    Diary (statement). Withdrawn.
    10     GAP: GP letter (letter). Withdrawn.

While a replacement is only a gap, the old document stands. An essential document can't be withdrawn,
and its replacement has to be essential too.

A citation never moves to the new version, so `{statement:2}` becomes a mistake. Cite the new id, or
write `{old statement}`, `{old statement:2}` or `{old statement:2-3}` to mention the old pages on
purpose. That prints as `page 6 [replaced]` or `pages 8-9 [withdrawn]`.

## The case number

With `"case_number": "SC123/27/00456"`, each report has the line `Case SC123/27/00456` after the
appeal's title, and every page to be filed shows the number under its heading:

    Decision (letter)                                       (1 of 2)  Page 3
    -- Case SC123/27/00456 -------------------------------------------------

You can add, correct or remove it, and then build again. That costs no finished conversion, and makes
no edition by itself. **A page that has been sent keeps the case number that it was sent with,** or
stays without one, in every later bundle.txt too.

## Limits

- `{id:2}` counts printed pages, so a new page length can move it to other words.
- A document whose text is blank counts as present, even an essential one.
- Once a sent replacement is withdrawn, another version can only be added without `replaces`.
- Another appeal's sent folder, kept inside the case folder, can stop a run.
- The program's files don't take case.json's permissions, so keep the case folder private.
- A very large bundle can miss a short deadline.
- A file that's saved in draft/ while a build is writing there is lost.
- Don't go back to an earlier version of this program once a case number, a replacement or a withdrawal
  has been sent, since it would drop them.

## If files are moved or swapped

Even without last-sent.json, a sent folder is recognised under any name while it's directly inside the
case folder, by the edition-status.txt that `send` leaves in it. But if last-sent.json is missing, a
folder that was moved elsewhere, or was fixed by an earlier version and then renamed, can go unnoticed,
and **its pages can be renumbered.**

A run finishes in the folder that it began in, even if that's renamed meanwhile, or FOLDER is a link that's
pointed elsewhere. If a build's folder is gone when it comes to save, it exits with 2 and says that it has moved.

No run waits on a named pipe, or on anything else that's in place of one of the program's own files. If
it's in draft/, a build sets it aside and goes on. Otherwise a run that needs the file exits with 2, and names it.

## What's proved

The proofs are about runs that finish, and about the bundle and the verdict that a build works out.
**What goes in and comes out is only tested:** reading case.json and its citations, collecting each
document's pages, printing the pages and the report, and reading and writing the right files.

Numbers and references:

- No two pages have the same number, and the numbers rise from front to back.
- No document, gap sheet, or edition of the index or argument is in a bundle twice.
- The numbers worked out for a citation cover exactly the cited pages of the cited document, or its
  gap sheet if the document is missing.
- A draft's new index, and any new argument, are written from the bundle's final numbers. That the
  writing puts the right number and title in each place is only tested.
- If the argument isn't issued again, its words haven't changed since the last sent edition, and nor
  have any citation's numbers or mark.

Being ready:

- A ready bundle has every essential document, and every other one or a gap sheet for it. Each document
  that it adds has the pages that were collected for it.
- It has every later version of an essential document too, and none of those is withdrawn.
- A build that isn't ready never exits with 0. A ready one does so only once the step that saves its
  draft has succeeded.

Sent pages:

- A later edition keeps the number, words and case number of every page in the last sent edition's
  record, and all the pages that it adds have suffixes.
- A bundle isn't ready if a sent document's text has been changed or taken out of case.json.
- `send` saves the edition's record, saves the draft's status as fixed, and renames it, in that order.
  Only then does it say that it's fixed.

Replacing and withdrawing:

- A document's mark is "withdrawn" exactly when case.json says so. Otherwise it's "replaced" exactly when
  its replacement's own pages are in the bundle.
- A reference that's given a mark ends with it, and the note that's chosen for an index row agrees with
  the mark that it's given. Giving each the right mark, and the pages that a note points to, are only tested.
- A build never says that there's nothing new if a mark has changed.
- In a ready bundle, only what has been sent is replaced or withdrawn, no withdrawn gap is filled, and
  no replacement or withdrawal that took effect in the last sent edition is undone or altered.

The case number:

- Every page that an edition adds is given case.json's case number, or none if that has none.
- The line of hyphens that's made for a page shows its case number, and is 72 columns wide.

Output:

- The work of `build` and `send` makes no call that prints, apart from taking the folder's lock, which
  only would after a wait, and is told not to wait. That Stet's runtime prints nothing meanwhile is only tested.

Kept conversions:

- When a build checks the last draft's pages, it accepts a document's only if they're exactly what today's
  text would give. It accepts all such pages, unless the page length has changed. Setting text into pages,
  and that the build goes on to use just the accepted ones, are only tested.
- Whatever the verdict, every finished conversion that it was reached on is passed to the step that saves
  the draft. That it writes them all to the draft's files is only tested.

## What's checked on every run

- `send` only fixes a draft that has the essential documents, keeps the sent pages, and has the very
  record, bundle.txt and filing-list.txt that a build makes. It's proved that the check can't be
  skipped, and that passing it means this. Each gap's reason is taken on trust from failures.json.
- If the edition is fixed already, `send` only says to file it if its bundle.txt still has the pages
  that were fixed. That check is proved in the same way.
- The last sent edition's record has to match last-sent.json, have rising numbers, and have no part
  twice.

Two things can't be noticed. If last-sent.json is missing, the sent folders that are there are taken on
trust. And once an edition is fixed, its filing-list.txt isn't read again, and its bundle.txt is only
read by another `send`.

## What's only tested

The tests of the whole program are in src/end_to_end/, with a file for each subject, and the scripts in
test/ try the built program. `stet prove --thorough` checks the proofs, and `stet test --thorough --scripts`
runs all the tests.

- Citations are read correctly, and the references, the index, the headings and the filing list print correctly.
  A test reads the printed bundles as a judge would. It follows each citation in the newest argument, each
  row of each index, the newest index's notes, and each row of the filing list.
- A document's line that fits keeps every word where it stood. This is tried on generated lines.
- A bundle that should be ready is, `send` accepts it, and settling ends. Each test run compares 500 random
  histories of ten builds with a model. They cite ranges, add, remove, reorder and rewrite documents, break
  and mend converters, and change the page length. Another 300, of twenty builds, also replace and withdraw
  documents, and check where each late page goes.
- A case number moves no line or page, makes no edition and costs no conversion. Another 150 histories add,
  correct and remove it, and compare each report and bundle.txt with those of the same appeal without one.
- case.json is refused for each mistake in a replacement or withdrawal, and only for those.
- Each document's pages are collected from the converters, within the retries, the attempt limit and the deadline.
- A run notices that the last sent edition has been renamed, moved or edited.
- A kill, a power cut, a failing disk or a second run leaves each draft and edition whole.
- Your own files in draft/ are set aside.
- A run stays in its own folder, when another takes its name before any of its file operations.
- A build is refused from inside draft/, and works from anywhere else.
- Each command copes with a pipe, a folder or a link in place of each file.
- A build warns that a sent gap sheet no longer has its document's name, and the index says "Now called".
- With 2,000 documents and 20,000 full pages, a build takes about 2 s beyond the converters' time. Part of
  the work grows with the square of the number of documents, and at 30,000 it can take half a minute.
  `send` takes about as long, since it works the draft out again.
