# Reviews

## 2027-01-08, of commit 24dced2

I tried the built site in Chromium, with a mouse, keys and emulated touch:

- 150 random courtships, some with tiny lace, on every paper and in both units. I measured their lines against the ripples, the print against the blueprint, and its width against its words.
- Twenty odd titles through Copy link and a saved SVG, broken links, reloads, Back, and Undo and Redo across links.
- Taps with the focus on each kind of control, held keys, late replies, and pairs in both orders.
- Fourteen window sizes from 320 pixels up, PDFs of each paper, and the largest ornament.

I found two bugs. Neither is in the geometry, the files or the inches.

### Bugs

**1. Of two close beats, pressing the earlier one removes or moves the later one.**

- Input: in a window of 1440 × 900, open `#1000.1080_2000_-138.-238.138.-238_12.3`, and double-click the very center of the first call's pin.
- Right answer: the call is 1.08. README.md says to double-click a beat to remove it, and that nudging one moves no other.
- It did: the call is 1.00, so the other beat went. Dragging from that spot 40 pixels right gives 1.00, 1.59, and dragging left does nothing.
- It needs no link. On the opening study, drag the second call right until it stops at 0.52, and let go. Dragging it back by its center does nothing, and a double click there removes 0.60.
- On a phone 390 pixels wide, it happens with beats 0.16 s apart, though not 0.20. With `1000.1160` for the call, a double tap on the first pin leaves 1.00, and dragging it left gives 1.00, 1.08.

**2. F and J together keep or wipe an unanswered rhythm, by which key the browser reports first.**

- Input: press F at 0, 0.3 and 0.6 s. Wait seven seconds, with the page saying "You can still tap Answer". Press F and J with the same time stamp, F first.
- Right answer: a call of 0.00, 0.30, 0.60, 1.40 and an answer of 1.40, which is what Both gives, and J first. README.md makes all three the same pair, "in either order", and says that a late reply keeps its partner's rhythm. Nobody can choose the order of two keys pressed together.
- It did: both rhythms became 0.00, and the three calls were gone with no warning. Undo brings them back.
- After eight calls, J first is refused with "Neither tap was kept", and F first wipes all eight. With an answer that's waiting for a call, it's J first that wipes.

### For the owner to decide

- **Should the page warn that another paper shrinks the print?** README.md names this gap, but the page doesn't. An A4 print sent to a Letter PDF says "160 mm across" and measures 150.5. The page starts on A4, and choosing inches leaves it there, so people with Letter in their printers are likely to meet this.
- **Should A4 stop at 7.4 in?** Its "7.5 in" is drawn at 190 mm, which uses up the whole half millimeter that's allowed. Every other width that I measured was within 0.02 mm of its words.
- **Should Undo be off after a reload?** The history is gone, but the button is on, since the reload counts as opening a link. One press replaces the sheet and its title with the opening study. Redo brings them back.
- **Should Pause and saving end a recording?** Press F, J and then Pause or SVG. The next tap starts a new courtship, though it's inside the five seconds. Undo brings back the first.
