# Appeal Evidence Bundle

`bundle` turns a benefits appeal's letters, statements and forms into one numbered bundle. It converts
them in parallel on stand-in converters, and rewrites the index and the argument until their page
references settle. By the deadline it gives a filing list with marked gaps, or says why it can't.

## Try it

    stet release -o out/bundle
    mkdir -p tmp && cp -r example tmp/alder

    out/bundle build tmp/alder --deadline 3s    # The GP's letter hangs, so page 11 is a gap.
    out/bundle send tmp/alder                   # These 13 pages are now fixed for good.

    sed 's/"hangs"/"converts"/' example/case.json > tmp/alder/case.json
    out/bundle build tmp/alder --deadline 3s    # The letter comes late, as pages 11A-11B.
    out/bundle send tmp/alder

`build FOLDER --deadline WHEN` reads FOLDER/case.json and writes FOLDER/draft/, where bundle.txt has
the pages, with form feeds between them, and filing-list.txt says which to file. WHEN is a length of
time or a time such as `2027-03-01T16:00:00Z`. `--converters N` limits how many documents convert at
once, and essential ones go first.

`send FOLDER` renames the draft to sent-1/, sent-2/ and so on. Run it first, and then file a copy.
**Leave those folders where they are,** and last-sent.json too, which is a copy of the last one's record.
If that folder is renamed or moved, or its record is edited, nothing is built or sent until it's put back.

The exit code is 0 for ready, sent or nothing new, 1 for not ready or not sent, and 2 for any other
trouble, such as a mistake in case.json.

## The case file

[example/case.json](example/case.json) is a whole one.

| Field | Meaning |
|-|-|
| `title` | The appeal's name. |
| `lines_per_page` | 48 if it's left out. |
| `argument` | Its paragraphs. `{id}` cites a document, and `{id:2}` or `{id:2-4}` some of that document's own pages. |
| `documents` | In the bundle's order. Each has an `id`, a `title`, a `kind` (`letter`, `statement` or `form`), `essential` (true or false), `text` and perhaps a `date`. |
| a document's `text` | A list. Each item begins a page, and runs on for as many as it needs. |
| a document's `stand_in` | Optional. How its converter behaves: the `seconds` that an attempt takes, how many attempts it `crashes`, and its `ending` (`converts`, `rejects` or `hangs`). |

## What's proved

- No two pages have the same number, and the numbers rise from front to back.
- The numbers worked out for a citation cover exactly the cited pages of the cited document, or its
  gap sheet if the document is missing.
- When settling ends, the new index and argument are the ones written from the bundle's final numbers.
- A ready bundle has every essential document, and every other one or a gap sheet for it. A document
  that it adds has the pages that were collected for it.
- A later edition keeps every sent page's number and words, and all the pages that it adds have suffixes.
- `send` only fixes a draft after a check, on every call, that it has the essential documents and
  keeps the last sent edition's pages.

## What's only tested

- Reading citations, and printing the references, the index, the headings and the filing list. A test
  reads the printed bundles of generated histories as a judge would, and follows every citation.
- That a bundle which should be ready is, that settling ends, and that the argument is issued again
  when it needs to be.
- Collecting each document's pages from the converters or the last draft, the retries and the deadline.
- Finding the last sent edition, and that a kill, a power cut, a failing disk or a second run leaves
  each draft and edition whole.
- Size. With 2,000 documents and 20,000 pages, a build takes about a second beyond the converters' time.
  That grows with the square of the number of documents, and at 30,000 it's half a minute.
