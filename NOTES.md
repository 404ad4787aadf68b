# Notes

## Open questions
SPEC.md is a short brief. These are the readings that the program takes, and the owner may want others.

- **Does citing a missing exhibit stop the filing?** Not unless the exhibit is essential. It gets a one-page gap sheet, and the citation says that it's missing and points to that sheet.
- **May the index and the argument change after sending?** No sent page changes, not even those. A later edition adds a new index, and a new argument if that has changed, on suffixed pages behind the old ones.
- **What does "sent" mean?** The program reaches no tribunal. A person runs `send`, which fixes the draft's pages for good, and then files what it names.

## Rules that must always hold
1. Every reference in a finished bundle points to the right page of the right document.
2. No two pages have the same number, and the numbers rise from front to back.
3. A bundle that lacks an essential document is never called ready, and can't be sent.
4. A page that has been sent keeps its number and its words. Whatever is added later gets a suffixed number.
5. No document drops out silently: each is in the bundle, or is marked as a gap.
6. A converter that is slow, broken or silent can't hold the answer past the deadline.
7. A crash, or two people working at once, never leaves half a bundle or loses a sent one.
