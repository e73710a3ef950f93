# Reviews

## 2027-01-09, at 559a264

Two bugs were found. Each loses a drawing without warning, and each takes an unusual order of steps. Everything here was seen in the built site, in Chromium.

### Bugs

Both start the same way. In a browser with nothing stored, draw a Leaf line, press Clear, and draw a Violet line. Violet is now the remembered pattern, and Leaf is Last drawing.

**1. Clear or Surprise me loses the drawing, if another tab has undone it.**

- Input: open a second tab, which shows the Violet line. In the first tab press Undo, which empties its stage. In the second, where Violet still shows, press Clear or Surprise me. Reload, and press Last drawing.
- Right answer: the Violet line. Rule 4 says that Clear and Surprise me never lose your last drawing. README.md makes an exception for "the newer one from the other tab", but the other tab has no drawing, and Leaf is the older one.
- What happened: the Leaf line came back. Violet wasn't stored anywhere, and there was no message. If no Leaf line was cleared first, the same steps do bring Violet back.

**2. Undo and then Redo, on a link that was only looked at, loses Last drawing.**

- Input: open a link to some other pattern. Press Undo, which shows the Violet line, and then Redo, which shows the link's pattern again. Open the page without the link, and press Last drawing.
- Right answer: the page opens on Violet, and Last drawing brings back Leaf, just as after only looking at the link. README.md says that a link doesn't replace the remembered pattern until you change something, and that "Redo keeps a drawing just as the step itself did". Opening the link kept none.
- What happened: the page opened on the link's pattern, and Last drawing brought back Violet. Leaf was gone for good. There was no message, and no offer to Bring it back.

### For the owner to decide

These may be deliberate, but each could cost a user something.

- **Erasing from a link changes Last drawing,** though the ticket says that erasing leaves it alone. From the start above, open a link and erase one of its inks. Violet becomes Last drawing, and Leaf is gone for good, even after Undo. The message speaks only of the remembered pattern. README.md chooses this, to save Violet.
- **A surprise still counts as drawn on when your own marks are erased from it.** Draw a line, press Surprise me, draw in an ink that the surprise lacks, erase that ink, and press Surprise me again. Last drawing is now the untouched surprise, and your first line is gone. Taking the stroke back with Undo would have kept it.
- **Erasing shortens another ink's line, if the ink changed during the stroke.** In a line that turned from Rose to Ember, with marks 16 pixels apart, erasing Rose also took the first 20 pixels or so of the Ember. No Ember mark was removed.
- **Clear in a tab that's out of date doesn't keep that tab's drawing,** if another tab has since drawn and cleared a newer one. README.md says so, but the page gives no warning.
- **Save picture does nothing while a picture is being saved.** With 12,000 marks, which take seconds, `s`, `e` and `s` gave one file and no message. README.md says this only of movies.
- **The heaviest drawings are slow to repaint,** as README.md says. After erasing from 12,000 marks that sweep the smallest triangles, it took about 25 seconds, though the page still took input.

### What else was tried, and held

- The delays of 6,291 cells, in 40 settings of the triangle and the square in four windows, matched a separate search. No cell was missing or doubled.
- Fourteen random runs of 70 steps drew, erased, undid, changed the mirrors and reloaded. All 62 erasures matched a separate model of the ticket's timing, and Undo and Redo were exact. Each run's last picture matched its own link's in a new browser, but for 2 of 20,757 sampled pixels in one run.
- Erasing all seven inks from a dry pen's 12,000 marks, and undoing them all.
- Movies after erasing, in all three formats, after a canceled one, and from a link with the farthest marks and the last possible frame.
- Keys behind a dialog, with Ctrl, Alt or Meta held, with the controls hidden, and after a button made itself unavailable.
- A stroke let go outside the stage, behind a dialog or by a reload, two fingers, and a canceled touch.
- Damaged links, full storage, which warned and lost nothing, and windows down to 320 by 568. The early glow past a slow mirror was as faint as README.md says.

## 2027-01-09, second review, at 33efeed

This one looked where the first didn't. Four bugs were found, and three of them lose a drawing without warning. Everything here was seen in the built site, in Chromium. The code hasn't changed since the first review, so its two bugs are still open.

### Bugs

**1. While a link is showing, Last drawing and then Undo loses the drawing that was brought back.**

- Input: with nothing stored, draw a Leaf line, press Clear, and draw a Violet line. Open a link to some other pattern. Press Last drawing, which shows Leaf, and then Undo. Open the page without the link.
- Right answer: Leaf and Violet are both still there, since nothing was drawn or cleared, and the one change was undone. README.md says that if Last drawing replaces a pattern that you drew on, "that one is kept instead, and Undo swaps them back". Without the link, it does.
- What happened: the page opened on the link's pattern, and Last drawing brought back Violet. Leaf was gone for good. A second Undo before leaving didn't help, and nor did Bring it back: each left Violet stored twice. The only message was the offer of Violet.

**2. Bring it back, when that pattern is already back, loses Last drawing.**

- Input: with nothing stored, draw a Violet line. Open a link, and draw a Sky line on it. The page now shows both Last drawing and Bring it back. Press Last drawing, which shows Violet and keeps the Sky drawing. The offer is still there, so press Bring it back too. Draw another line, and reload.
- Right answer: Last drawing brings back the Sky drawing, as it does if only one of the two is pressed. It's "the last that you drew on and that was then replaced", and the second press replaced nothing.
- What happened: at the second press the Last drawing button vanished. After the next line and the reload, Last drawing was the plain Violet line, and the Sky drawing was gone for good. There was no message.

**3. When there's no room for a second drawing, the page doesn't say so.**

- Input: fill the site's storage until 1,500 characters are free. Draw a Leaf line of 200 marks and press Surprise me, which rightly warns. Press Clear, draw a short Violet line, and press Clear again. Both of those find room to keep the drawing. Now draw a Sky line of 200 marks, press Surprise me, reload, and press Last drawing.
- Right answer: Sky, or a warning when it couldn't be kept. Rule 4 says that Surprise me never loses your last drawing, and "If the browser has no room for it, the page says so."
- What happened: Violet came back. Sky was gone, with no message. The present pattern is lost in the same way: after one warning, an Undo and a short line that was stored, a line of 400 marks gave no warning and was gone after a reload. A test asks that full storage be mentioned once, but here storage had worked in between.

**4. In a high-contrast theme, the inks and brushes can't be seen.**

- Input: open the page with `forced-colors: active`, which Windows's contrast themes set. It was emulated here.
- Right answer: seven inks and three brushes, with the chosen ones marked. Erase this ink depends on knowing which is chosen.
- What happened: the space between "Pen" and Erase this ink was blank. The other controls and the stage showed.

### For the owner to decide

- **Looking at two links and pressing Undo loses Last drawing.** Draw Leaf, Clear and draw Violet, as in bug 1. Open two links in the same tab, and press Undo twice to get back to Violet. The first Undo counts as a change to a link, so Violet is then stored twice, and Leaf is gone. It's akin to the first review's bug 2, but needs no Redo.
- **Erasing one ink can shrink another's drop to a speck.** Hold the pen down in Rose, choose Sky with a finger, and let go, which makes a Sky drop with no Rose showing. Erasing Rose took a bold one from 30 pixels across to about 6. README.md says that it's only tested "that a drop is still a drop".
- **Offers of Bring it back pile up, and all look alike.** Drawing in two tabs by turns added one for each stroke. Six covered the stage's right side, each for a different pattern, and nothing said which was the newest.
- **In a small window that's wider than it's tall, the controls crowd out the stage.** At 500 by 450, Last drawing, Loop and the frame slider can't be clicked. At 320 by 200, which is 1,280 by 800 zoomed to 400%, there's no stage, and no button to hide the controls.
- **The browser's Back button doesn't leave a link** that was opened in the same tab. The address loses the link, but its pattern stays on the stage. Nothing is lost.

### What else was tried, and held

- The wedge, which the first review's search left out. The route, delay and tint in the caption matched a separate sum in 810 cells, with every count of petals, and with ties.
- A movie of 16 petals with both mirrors at 60 frames. Each of its 32 copies came in just the picture that it was due in.
- Strokes through corners and the wedge's tip, along mirrors and out to the farthest place, in all 17 shapes. Each picture was saved within 6 seconds, with no error.
- Save picture in a hidden tab, with 12,000 marks in the smallest triangles. It took 16 seconds, against 14.5 in view.
- Drawing on 11,000 marks, which was as quick as on 100. Then 210 taps, of which Undo took back just 200, and Redo restored them all.
- Drawing with Loop on, changing Size while paused, asking for less motion, Caps Lock, and phones on their side down to 568 by 320.
- The site in a folder with a space in its name, opened as `index.html?x=1`, and an offer of Bring it back among eight other messages.
