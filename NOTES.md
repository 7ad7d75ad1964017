# Notes

## Open questions
- **Where are page turns counted from?** From page 1, the home page. Going back to it after a word isn't counted.
- **Is an urgent word shown before its stage?** No. Its square is kept blank on every page until then, so a teacher who wants it from the start gives it stage 1.
- **What if the teacher changes the list after a book is in use?** SPEC.md only speaks of stages, but a second run that shuffled the words would do the same harm. So a run keeps the places of the last one, and refuses if it can't.

## Rules that must always hold
1. A word that my pupil has learned is on the same page and square in every later book.
2. Each book has all the words of its stage and the earlier ones, and none from a later stage.
3. Urgent words are on the same squares of every page.
4. In every book, my pupil can get to every word within my limit on page turns, using only links that are printed in that book.
5. Nothing is put on a square that my pupil can't reach.
6. The words that are needed most are the easiest to get to.
7. The word finder sends me to the square where the word really is.
