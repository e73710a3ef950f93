# Reviews

## 2027-01-09, at 559a264

Two bugs were found. Each loses a drawing without warning, and each takes an unusual order of steps. Everything here was seen in the built site, in Chromium.

### Bugs

Both start the same way. In a browser with nothing stored, draw a Leaf line, press Clear, and draw a Violet line. Violet is now the remembered pattern, and Leaf is Last drawing.

**1. Clear or Surprise me loses the drawing, if another tab has undone it.**

- Input: open a second tab, which shows the Violet line. In the first tab press Undo, which empties its stage. In the second, where Violet still shows, press Clear or Surprise me. Reload, and press Last drawing.
- Right answer: the Violet line. Rule 4 says that Clear and Surprise me never lose your last drawing. README.md makes an exception for "the newer one from the other tab", but the other tab has no drawing, and Leaf is the older one.
- What happened: the Leaf line came back. Violet wasn't stored anywhere, and there was no message. If no Leaf line was cleared first, the same steps do bring Violet back.

**2. Undo and then Redo, on a link that was only looked at, loses Last drawing.**

- Input: open a link to some other pattern. Press Undo, which shows the Violet line, and then Redo, which shows the link's pattern again. Open the page without the link, and press Last drawing.
- Right answer: the page opens on Violet, and Last drawing brings back Leaf, just as after only looking at the link. README.md says that a link doesn't replace the remembered pattern until you change something, and that "Redo keeps a drawing just as the step itself did". Opening the link kept none.
- What happened: the page opened on the link's pattern, and Last drawing brought back Violet. Leaf was gone for good. There was no message, and no offer to Bring it back.

### For the owner to decide

These may be deliberate, but each could cost a user something.

- **Erasing from a link changes Last drawing,** though the ticket says that erasing leaves it alone. From the start above, open a link and erase one of its inks. Violet becomes Last drawing, and Leaf is gone for good, even after Undo. The message speaks only of the remembered pattern. README.md chooses this, to save Violet.
- **A surprise still counts as drawn on when your own marks are erased from it.** Draw a line, press Surprise me, draw in an ink that the surprise lacks, erase that ink, and press Surprise me again. Last drawing is now the untouched surprise, and your first line is gone. Taking the stroke back with Undo would have kept it.
- **Erasing shortens another ink's line, if the ink changed during the stroke.** In a line that turned from Rose to Ember, with marks 16 pixels apart, erasing Rose also took the first 20 pixels or so of the Ember. No Ember mark was removed.
- **Clear in a tab that's out of date doesn't keep that tab's drawing,** if another tab has since drawn and cleared a newer one. README.md says so, but the page gives no warning.
- **Save picture does nothing while a picture is being saved.** With 12,000 marks, which take seconds, `s`, `e` and `s` gave one file and no message. README.md says this only of movies.
- **The heaviest drawings are slow to repaint,** as README.md says. After erasing from 12,000 marks that sweep the smallest triangles, it took about 25 seconds, though the page still took input.

### What else was tried, and held

- The delays of 6,291 cells, in 40 settings of the triangle and the square in four windows, matched a separate search. No cell was missing or doubled.
- Fourteen random runs of 70 steps drew, erased, undid, changed the mirrors and reloaded. All 62 erasures matched a separate model of the ticket's timing, and Undo and Redo were exact. Each run's last picture matched its own link's in a new browser, but for 2 of 20,757 sampled pixels in one run.
- Erasing all seven inks from a dry pen's 12,000 marks, and undoing them all.
- Movies after erasing, in all three formats, after a canceled one, and from a link with the farthest marks and the last possible frame.
- Keys behind a dialog, with Ctrl, Alt or Meta held, with the controls hidden, and after a button made itself unavailable.
- A stroke let go outside the stage, behind a dialog or by a reload, two fingers, and a canceled touch.
- Damaged links, full storage, which warned and lost nothing, and windows down to 320 by 568. The early glow past a slow mirror was as faint as README.md says.
